# Notes

## Open questions about the spec
- **Who are the concurrent writers?** Here they're the inputs of one process, which owns the table. A second process waits its turn.
- **Is the tree saved, or just the bytes under it?** Here it's just the bytes. The tree is rebuilt from them when the table is opened, so a crash can leave an entry wrong, but can't make the tree disagree with its entries.

## Rules that must always hold
1. Once I'm told that a row is inserted or deleted, that stays true, whatever crashes.
2. A wrong map entry never damages a row, and never fails my insert.
3. The file grows only when the map shows no unclaimed page with enough room.
4. After a full sweep, every entry equals its page's true free space, rounded down to the map's step.
5. No writer inserts into a page that another writer has claimed.
6. A row's id never comes to mean another row.
