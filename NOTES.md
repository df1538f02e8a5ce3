# Notes

## Open questions about the spec
None.

## Rules that must always hold
1. Once I'm told that a row is inserted, updated or deleted, that stays true. No crash undoes it, and nor does reading the table on a full disk, a hard link, or a swap of a file for an exact copy. After any crash, even in a trim, the table opens with all of its rows, an updated row is there once, wholly old or wholly new, and no stray copy takes room. If a trim was answered, its pages are gone.
2. An id gives me the bytes that I last stored under it, however often its row has moved. It never comes to mean another row, even if its page is trimmed and the file grows again. No other id reaches its bytes, even after a page write that the disk lost.
3. A wrong map entry never damages a row, and never fails my insert or my update.
4. The file grows only when the map shows no unclaimed page with enough room.
5. After a full sweep, every entry equals its page's true free space, rounded down to the map's step.
6. No writer inserts or moves a row into a page that another writer has claimed.
7. No bytes are dropped from the log without my being told.
8. `scan` shows me every row that I was told is there, even on a full disk, unless the log, that row's home or the page that it has moved to is damaged or unreadable. A hard link to `heap` or `log` stops `scan` before it lists anything.
9. A trim never loses or changes a row.
10. Sweeps and trims aside, neither a busy script nor an unread listing holds up other requests.

A log that's lost, cut short, or damaged so that it looks torn is outside rule 2, and outside what rule 1 says of crashes.

## Other rules

### Taking the table
- `run` reports a missing table at once. It reports one that's in use or damaged when the first byte of a request arrives, an input fails or all of its inputs have ended.
- A table's folder may be reached through a symbolic link. A `heap` or `log` that's one stops every command, and a `map` that's one, or a pipe, can't be read or saved.
- Hard links are only looked for as a command takes the table, so a `run` that already has it goes on.
- If `log` is moved away or replaced, the command that has the table stops at its next commit or checkpoint. For `heap`, it stops at its next checkpoint, and the changes that it answered until then stay in the log.
- A table whose heap file has gone stops every command with 3, unless the last checkpoint left no page in it. Only then is a new one made.

### Requests and scripts
- A writer's turn is one read of its script, which is up to 64 KiB.
- A writer keeps its claim while it's idle. Others may still read, update and delete rows in that page.
- A script's last line is refused if it has no line break, since it may have been cut short. A carriage return is part of the row.
- An id may be padded with zeros, but a script's line is refused if it takes more than 8,159 bytes to get to the end of its id.
- A script that can't be opened stops `run` before it starts. One that fails later ends only its own writer.
- `run` refuses to start, and exits with 2, if two of its scripts are the same pipe. A file that's named twice is run twice.
- A moved row only goes home when it's updated, and an update that leaves it in the page that it has moved to doesn't set its home's entry.

### The map, sweeps and trims
- The tree isn't saved, but is rebuilt when the table is opened. Recovery doesn't touch the map, and nothing sweeps unless it's asked to. `get`, `scan` and `map` never save it.
- A sweep fails if it can't save the map, whereas other requests only warn.
- Only a trim shrinks the heap file. One that got no answer may be finished by the next command.
- A page that's added after a trim numbers its rows from above every number that any trimmed page had given out, even if the file has never been that long.
- A trim stops at a claimed page without reading it, so it doesn't report damage there. It doesn't set the entry of a damaged page that it stops at.

### Pages that are damaged or can't be read
- A damaged page is never written over. A sweep reports it and goes on.
- An insert, or an update that looks for a new page, warns of each such page that the map offers, sets its entry to zero and goes on. It only stops the command if it can't read the page that it has chosen.
- If a row's home or the page that it has moved to is damaged, `get`, `update` and `delete` answer `refused: page 3 is damaged` and change nothing, even if the new bytes would fit at home. If both are damaged, they name the home.
- If a home page points to a moved row that isn't there, as after a write that the disk lost, that row is refused and left out as if its home were damaged, whichever rows move later. The page's other rows can still be used. Two ids that an older release had already let share a row go on sharing it.
- The command stops if the disk fails to read a page for a sweep, or the row's own page for a get, an update or a delete, so that a brief fault is never taken for damage.
- `scan` and `map` say `page 3 can't be read` of such a page, and then exit with 3 even if another was damaged. They name bad pages in the order that they first needed them, which may not be the pages' order.
- A listing's reports and warnings come after it, each on its own line, or as soon as the output fails. Only a torn end of the log is reported first, with the table left free meanwhile.

### The log and a full disk
- Damage to the log stops every command, unless it looks like a write that a crash tore. That's damage to the last commit, a log that's cut short, or damage to a commit's first 16 bytes with no whole commit after it. The commits from there on are dropped, and their ids may be given out again.
- A command that finds bytes after the log's last whole commit, or after its header if there's none, says `dropped N bytes from the end of the log` on standard error. Its answers and exit code stay the same, even if standard error can't be written. A log that's cut exactly between commits has no such bytes, so it gets no warning.
- After a crash or a failed checkpoint, `insert`, `update`, `delete`, `sweep`, `trim` and `run` need enough disk space to copy the log and finish its checkpoint. Without it, they exit with 3.
- If `get`, `scan` or `map` can't write the table's files, for any reason, it warns that `the table's files couldn't be brought up to date`, and exits as it otherwise would. It may then show a request that never got its answer.
