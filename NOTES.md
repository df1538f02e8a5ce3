# Notes

## Open questions about the spec
None.

## Rules that must always hold
1. Once I'm told that a row is inserted, updated or deleted, that stays true, whatever crashes.
2. A wrong map entry never damages a row, and never fails my insert or my update.
3. The file grows only when the map shows no unclaimed page with enough room.
4. After a full sweep, every entry equals its page's true free space, rounded down to the map's step.
5. No writer inserts or moves a row into a page that another writer has claimed.
6. A row's id never comes to mean another row, even if its page is trimmed and the file grows again.
7. No bytes are dropped from the log without my being told.
8. `scan` shows me every row that I was told is there, unless the log, that row's home or the page that it has moved to is damaged or unreadable, even on a full disk.
9. Reading a table on a full disk never loses an answered change.
10. An id gives me the bytes that I last stored under it, however often its row has moved, and no other id reaches them, even after a page write that the disk lost.
11. After any crash, an updated row is there once, wholly old or wholly new, and no stray copy takes room.
12. A trim never loses or changes a row.
13. After a crash at any point in a trim, the table opens with all of its rows. If I was answered, the pages are gone.
14. A hard link, or a swap of a file for an exact copy, never loses an answered change.
15. Sweeps and trims aside, neither a busy script nor an unread listing holds up other requests.

A log that's lost, cut short, or damaged so that it looks torn is outside rules 1, 6, 10, 11 and 13.

## Other rules
- A process waits up to 10 s for a table that's in use, and then exits with 2. That goes for `scan` and `get` too.
- The concurrent writers are the inputs of one process, which owns the table. They take turns, and a turn is one read of a script, which is up to 64 KiB.
- Only the map's bytes are saved. The tree is rebuilt from them when the table is opened.
- `scan` and `map` list the table as it stood at one moment, and let go of it once they've read it, whether or not their output has been read. Their reports and warnings come after the listing, each on its own line, or as soon as the output fails. Only a torn end of the log is reported first, with the table left free meanwhile.
- `run` reports a missing table at once, but only takes the table when the first byte of a request arrives, an input fails or all of its inputs have ended. So that's when it reports a table that's in use or damaged.
- A command keeps to the folder that it opened, even if that's then moved and another table takes its name. The folder may be reached through a link, but a `heap` or `log` that's a link stops every command, and a `map` that's a link or a pipe can't be read or saved.
- Hard links to `heap` and `log` are looked for when a command takes the table. A `run` that already has it goes on.
- If `log` is moved away or replaced while a command has the table, that command stops with 3 at its next commit or checkpoint. For `heap`, it stops at its next checkpoint, and the changes that it answered until then stay in the log.
- A writer keeps its claim while it's idle, until its input ends. Others may still read, update and delete rows in that page.
- A script's last line is refused if it has no line break, since it may have been cut short. A carriage return is part of the row.
- An id may be padded with zeros, but a script's line is refused if it takes more than 8,159 bytes to get to the end of its id.
- A script that can't be opened stops `run` before it starts. One that fails later ends only its own writer.
- `run` refuses to start, and exits with 2, if two of its scripts are the same pipe. A file that's named twice is run twice.
- Requests aren't transactions. A crash may keep some of one command's rows and not the rest.
- Recovery doesn't touch the map, and nothing sweeps unless it's asked to. A sweep or a trim in a script holds up the other writers until it's done.
- A power cut can't undo a sweep that was answered. A sweep fails if it can't save the map, whereas other requests only warn.
- A damaged page is never written over. Inserts warn and pass it by, `scan`, `map` and `sweep` report it and go on, and its entry becomes zero once an insert or a sweep has seen it.
- An insert also warns, sets the entry to zero and goes on if the disk fails to read a page that the map offers. It stops the command if that's the page that it has chosen.
- An update that looks for a new page treats damaged and unreadable pages as an insert does.
- If a row's home or the page that it has moved to is damaged, `get`, `update` and `delete` answer `refused: page 3 is damaged` and change nothing, even if the new bytes would fit at home. If both are damaged, they name the home.
- If a home page points to a moved row that isn't there, as after a write that the disk lost, that row is refused and left out as if its home were damaged, whichever rows move later. The page's other rows can still be used. Two ids that an older release had already let share a row go on sharing it.
- `scan` leaves out a row whose home or new page is bad. It reports each bad page once, in the order that it first needed them, which may not be the pages' order.
- `scan` and `map` say `page 3 can't be read` for each page that the disk fails to read, go on, and exit with 3, even if another page was damaged. A sweep, a trim, a get, an update or a delete stops the command there, so that a brief fault is never taken for damage.
- Damage to the log stops every command, unless it looks like a write that a crash tore. That's damage to the last commit, a log that's cut short, or damage to a commit's first 16 bytes with no whole commit after it. The commits from there on are dropped, and their ids may be given out again.
- A command that finds bytes after the log's last whole commit, or after its header if there's none, says `dropped N bytes from the end of the log` on standard error before it changes the log. Its answers and exit code stay the same, even if standard error can't be written. A log that's cut exactly between commits has no such bytes, so it gets no warning.
- There's no command to rescue a table whose log is lost or damaged.
- A table whose heap file has gone stops every command with 3, and no new one is made, unless the last checkpoint left no page in it.
- After a crash or a failed checkpoint, a command needs enough disk space to copy the log and finish its checkpoint. Without it, `insert`, `update`, `delete`, `sweep`, `trim` and `run` exit with 3.
- `get`, `scan` and `map` need no space. If they can't write the table's files, for that or any other reason, they warn that `the table's files couldn't be brought up to date`, show every answered change and exit as they would with space. They may also show a request that never got its answer. Only if a sync has failed as well may a power cut undo what they showed. None of them saves the map.
- A moved row only goes home when it's updated, and an update that leaves it in the page that it has moved to doesn't set its home's entry.
- Only a trim shrinks the heap file. One that got no answer may be finished by the next command.
- A page that's added after a trim numbers its rows from above every number that any trimmed page had given out, even if the file has never been that long.
- A trim stops at a claimed page without reading it, so it doesn't report damage there. It doesn't set the entry of a damaged page that it stops at.
