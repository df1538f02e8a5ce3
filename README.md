# rowroom

A storage engine for rows of many sizes that keep arriving and leaving. It keeps them in a heap file, and finds room for a new one through a map that has one rough byte for each page, under a tree of maximums. Rows are logged. The map isn't, so inserts repair it as they go, and a sweep recovers the room that it has forgotten.

Build it with `stet build -o rowroom`.

```console
$ ./rowroom create yard
$ ./rowroom insert yard "lift MSKU1" "stack TGHU7"
inserted 0:1
inserted 0:2
$ printf 'delete 0:1\nget 0:2\n' | ./rowroom run yard
deleted 0:1
found 0:2 stack TGHU7
$ rm yard/map
$ ./rowroom map yard
page=0 free=8157 shown=0 low
$ ./rowroom sweep yard
swept pages=1 raised=1 lowered=0 damaged=0
$ ./rowroom map yard
page=0 free=8157 shown=8128 right
$ ./rowroom update yard 0:2 "stacked TGHU7 in row 4"
updated 0:2
```

## Commands
| Command | What it does |
|-|-|
| `create TABLE` | Makes an empty table in the folder TABLE |
| `insert TABLE ROW...` | Adds rows, and prints their ids, as PAGE:NUMBER |
| `update TABLE ID ROW` | Changes a row, and keeps its id |
| `get TABLE ID...`, `delete TABLE ID...` | Prints or removes rows |
| `scan TABLE` | Prints every row after its id, in order of id |
| `map TABLE` | Prints each page's true free space, what the map shows, and whether that's `right`, `low` or `high` |
| `sweep TABLE` | Sets every map entry from its page |
| `trim TABLE` | Removes the empty pages at the end of the heap file |
| `run TABLE [SCRIPT...]` | Runs one concurrent writer for each script, which may be a named pipe, or one for standard input. They take turns |

A script's lines are `insert ROW`, `update ID ROW`, `get ID`, `delete ID`, `sweep` and `trim`. An update's ROW is all that follows the one space after the id, and may be empty. Each request gets one line, which begins with `inserted`, `updated`, `found`, `deleted`, `swept`, `trimmed`, `missing` or `refused:`. With several scripts, the script's number comes first. What an answer says is durable by the time it's printed.

The exit code is 1 if a row was missing, a request was refused, or a listing, a sweep or a trim came to a damaged page. It's 2 for a wrong command line, or a table that's missing, already there or in use. It's 3 if a file or the output failed, the log is damaged, or `heap` or `log` has a hard link. A request that then got no answer may or may not have been carried out. `scan` and `map` list every page that can be read, and then name the others before they exit with 3.

### Updating a row
A row's home is the page in its id. Its new bytes go to the first of these that can take them, counting the room that the row already takes there:
1. its home, unless the row has moved away and another writer has claimed that page;
2. the page that it has moved to, if any;
3. the page that this writer's insert would use. That uses up one of the page's row numbers, which never names a row.

A moved row keeps 20 bytes of its home, and takes its size plus 8 in the other page. A get reads those two pages and no more, and the row is out of reach if either is damaged.

**A short row may be unable to leave a full page.** If its old size and its home's free space come to less than 12 bytes, an update that doesn't fit there gets `refused: no room to move 0:1`, and changes nothing. That can't happen to a row of 12 bytes or more. Deleting or shrinking other rows in that page makes the room.

Tables from before `update` open as they are. A release from before it can't read a page that has part of a moved row, or a log that has an update, and calls them damaged. Once this release has moved a row, any earlier one may call the log damaged.

### Trimming the file
A trim removes pages from the end for as long as the last one is empty and no writer has claimed it, not even the one that asks. It answers with the pages that are left and those that went, as in `trimmed pages=3 removed=2`, once the heap file has shrunk. No row moves, so one row in the last page keeps the file as long as it is. Nothing trims unless it's asked to.

A trim stops at a damaged page, which it keeps and reports, and still removes the empty pages after it. If a page can't be read, it removes nothing and exits with 3. It needs disk space for its commit and a checkpoint, so it may fail on a full disk.

An id in a page that went stays `missing`, even once the file has grown again. So the rows of a page that's added after a trim may not be numbered from 1.

Tables from before `trim` open as they are. Once a trim has removed a page, a release from before it may call the log damaged.

### Feeding `run` from `scan`
```sh
rowroom scan yard | awk '$2 == "done" { print "delete " $1 }' | rowroom run yard
```
It can send updates in the same way. The listing is the table as it stood before any of that run's requests, whichever end starts first. `run` leaves the table free until its first request, and `scan` lets go of it without waiting for its output to be read. These limits remain:
- What a pipe or a terminal hasn't yet taken from `scan` or `map` stays in memory, which can be the whole listing. A file takes it at once, so list a table that's larger than memory into a file.
- `run` waits 10 s for the table, so `scan` has to finish reading it within 10 s of the first request. If it doesn't, `run` exits with 2 and changes nothing. 200,000 of the largest rows, 1.6 GB, took under 3 s from the cache. For a slower scan, go through a file.
- If another of that run's scripts sends a request before `scan` has the table, `scan` has to wait for the run, and may exit with 2.

### Hard links and swapped files
While `heap` or `log` has a second name, as after `cp -al`, a command that takes the table changes nothing, says `hard link` and exits with 3. Remove the other name, and the table works again. A `map` that has a second name is replaced when it's next saved, and the other file keeps its bytes.

If `heap` or `log` is swapped for an exact copy during a command, every answered change is kept. The command may stop with 3, naming the file. A copy isn't exact if the command has written or replaced that file by the time the copy takes its place.

### Limits
- A backup is a plain copy of the whole folder, made while no command runs.
- A large `get` holds the table until its output is read.
- Rows that begin with a dash go after `--`, as in `insert yard -- --help`.
- A writer ends at its input's first end, so a named pipe has to be held open between senders.
- A script that can't be read to its end is a refusal, with exit code 1.

## How it works
- **`heap`** has pages of 8,192 bytes, each with a checksum and 8,176 bytes for rows. A row takes its size plus 8, and has up to 8,152 bytes, with no line break. A row that has moved is a *guest* in its new page, and its home has a *forward* that leads straight there. Guests are numbered by one count for the whole table, so a forward whose guest the disk has lost never leads to another.
- **`log`** has the commits since the last checkpoint, the number that a new page's rows begin at, and that count. There's a checkpoint when a command ends, when a trim has removed pages, and whenever the log or the changed pages reach 32 MiB, so the log passes that size by one request at most. Every command first finishes what a crash left there, and says if it drops a torn end. If the disk is too full for that, `get`, `scan` and `map` warn, and read the changes from the log.
- **`map`** has each page's free space in steps of 32 bytes. It's written at checkpoints, with no sync, and may hold any bytes at all.

A writer claims the first page that shows enough room, which hides that page from the other writers, and fills it until a row doesn't fit. If the page turns out to be fuller than the map said, the insert corrects the entry and searches again. src/engine.stet has that logic.

## How we know
The proofs of rows and of the map are about what one request does to the open table, before that's saved. They leave three gaps:
- **Saving the rows can still fail,** as on a full disk. The command then exits with 3, and a request that got no answer may or may not have been carried out.
- **Keeping the table is only tested.** No proof says that its rows, its forwards, its count of guests and the ids that it has given out are the same after a checkpoint, or when it's opened again, with or without a crash.
- **A proof can't see the disk.** Sentences marked † hold if the heap file's bytes stay the same while the request reads them. Those marked ‡ also need those reads to succeed. An older copy of a page or of the heap file can pass for the current one, and then rows are lost and ids are reused with no warning.

A page counts as damaged if it's cut short, or its checksum or its records are wrong. A page's true free space is 8,176 less what its rows, guests and forwards take.

**Proved of rows**
- Whatever the map holds, the insert of a row of up to 8,152 bytes doesn't fail. ‡ A failed read only stops it at the page that it has chosen, and never at one that it passes over.
- An insert only uses a new page, or one that it has just seen to have the room. It never tries to overfill one. †
- An insert adds its row under an id that named none, an update gives its id the new bytes, and a delete removes the row that it's asked to. † One that fails changes no row. †
- None of the three changes any other row, or gives a row to an id whose forward has lost its guest. † For a row that moves or has moved, this relies on no two forwards leading to the same place, and none to a place that a new guest could get. Inserts, updates, deletes and trims that succeed all keep that true. † A new guest's number is above all that the table has counted so far. †
- An update leaves no old copy of its row, and a delete removes both parts of a moved one. †
- An update goes home or stays where it lies whenever "Updating a row" says so, and then every writer keeps its page. Otherwise it goes to the page that its writer then holds. It never moves a row into another writer's page. † That this is the very page that an insert would take is only tested.
- Whatever the map holds, an update of up to 8,152 bytes only fails if the row's own pages are damaged or it has no room to move, and then it changes nothing. ‡
- A get returns the row that its id names, or none if there's no such row. It only calls a page damaged if it is, or if its forward leads to no guest. †
- No insert, update, delete or commit makes an id that was given out name another row, even once its own row has gone. †
- An insert's id has never been given out before, even by a page that has since been trimmed. †
- A trim loses, changes and moves no row. †
- A trim removes all the empty, unclaimed pages at the end, and no others. † It reports damage exactly when it stops at a damaged page that's unclaimed. † If a read fails, it removes nothing. That the file itself then shrinks is only tested.
- A page's bytes decode to the same rows, guests and forwards, and the same next row number, that were encoded.

**Proved of the map**
- A search of the map finds an unclaimed page that shows enough room, whenever there is one. An insert's search makes no more looks than there are pages, so it ends.
- An insert only sets an entry from that entry's page, or to zero if the page is damaged or can't be read. It leaves its own page's entry right, and makes no entry wrong. ‡
- An insert adds at most one page. If it adds one and succeeds, every page that still shows enough room is another writer's. So is every page that showed the room beforehand and really had it. ‡
- An update adds at most one page, and only if every page that showed the room and really had it is claimed. ‡ Apart from these two and recovery, nothing adds a page.
- An update leaves right the entry of each page that it changes, and makes no entry wrong. ‡
- A delete sets the entries of its row's one or two pages to the true free space, rounded down to the step, and changes no other entry. †
- After a sweep, every entry is its page's true free space, rounded down to the step, or zero if the page is damaged. † It lists all the damaged pages and no others. † It has also saved those entries durably.
- A trim leaves every claim, and the entry of each page that's left, as it was.
- No two writers hold the same page, and an insert's row goes into its own writer's page. When the end or the failure of a writer's input is handled, its claim ends, and the others keep theirs.

**Proved of the log**

These are about the order of the steps, and the log's size. That a commit holds all of a request's changes is only tested.
- Answers are printed, and a checkpoint writes its pages, only after a commit has succeeded. A commit that has changes writes to the end of the log, and then syncs.
- A checkpoint writes each changed page in its own place, as bytes that decode to that page, and syncs the heap file, all before it empties the log.
- A commit checks `log`'s name after it writes, and a checkpoint checks `heap`'s between writing its pages and emptying the log. That this check notices a swap is only tested.
- A trim that removed pages is only answered after a checkpoint.
- A checkpoint only cuts the heap file after a commit has succeeded, and cuts it at the end of the last page that's left. If the table has shrunk since the previous checkpoint, the log isn't emptied until that cut has been made and synced.
- After each request that `insert`, `update`, `delete`, `sweep`, `trim` or `run` carries out, the log and the changes that are waiting for it come to less than 32 MiB. So do the changed pages in memory.

**Only tested**
- Answered requests survive kills, power cuts, torn writes and failed syncs, even during recovery, and during or after a checkpoint that a long `run` makes by itself. No proof covers what the log's commits hold, or how they're replayed.
- After a crash, an updated row is there once, wholly old or wholly new, and no stray copy takes room.
- After a crash at any point in a trim or its recovery, the table opens with all of its rows, and without the pages if the trim was answered.
- The heap file is no larger than a trim's answer says, when that's printed.
- A get reads two pages at most.
- Whichever page writes the disk has lost, no id comes to reach another's moved row, through checkpoints and crashes, and in an older table too.
- A table from before `update` or `trim` opens, even after a kill, and can be trimmed.
- An id that was printed isn't used for another row after a crash.
- Recovery tells a torn last commit from damage to an earlier one, where that can be told. NOTES.md says where it can't.
- Bytes that are dropped from the log are reported first, with their number.
- On a full disk, `get`, `scan` and `map` show every answered change and lose none. A power cut doesn't undo what they showed, unless a sync has failed.
- `scan` and `map` either list or report each page, whichever others are damaged or can't be read. `scan` lists a moved row once, in order, and reports a bad page once.
- A request only waits for a few turns of a busy script, whether that's a file or a pipe.
- `scan` and `map` let go of the table whether or not their lines, reports and warnings have been read.
- `scan` can feed `run`, and a scan into a file keeps none of its listing in memory.
- A table whose heap file has gone gets no new one.
- A table that's moved while it's open keeps its rows, and leaves alone the table that takes its name. The compiler checks that no table's file is opened by its path.
- A hard link loses no answered change, even if it's made during a `run`, and a file that's linked to `map` keeps its bytes.
- Swapping a file for an exact copy loses no answered change.
- The log's size in the middle of a request.
- A map file that's missing, short or unreadable doesn't stop a table from opening, and a checkpoint saves the map.
- The checksum notices damage. The proofs take it as it is.
- All that's around the engine: reading scripts, noticing that they've ended or are the same pipe, passing each request on, wording the answers, `scan`, `map`, the lock and the exit codes.
- The program doesn't panic. The proofs of what a call returns say nothing of one that does.

**Checked on every call:** a page that's read from the disk has to match its checksum. If a page changes on the disk in the middle of an insert or an update, the program stops rather than overfill it.
