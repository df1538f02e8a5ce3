# rowroom

rowroom is a storage engine for a container yard's job table, where rows of many sizes arrive, change and leave all day. It keeps the rows in the pages of one file, and reuses the room that they leave behind.

Reading every page to find that room would be too slow. So rowroom also keeps a *map*, which has one rough figure of free space for each page. Changes to rows are logged, and survive a crash. The map isn't logged, and a crash can leave it wrong, but that never harms a row. Inserts correct the entries that they find too high, and a *sweep* recovers the room that the map has forgotten.

## Getting started
Build the command with `stet build -o rowroom`. This example makes a table in the folder `yard`, and takes some jobs through it.

```console
$ ./rowroom create yard
$ ./rowroom insert yard "lift MSKU1" "stack TGHU7"
inserted 0:1
inserted 0:2
$ ./rowroom update yard 0:2 "stacked TGHU7 in row 4"
updated 0:2
$ printf 'delete 0:1\ninsert lift CAIU5\n' | ./rowroom run yard
deleted 0:1
inserted 0:3
$ ./rowroom scan yard
0:2 stacked TGHU7 in row 4
0:3 lift CAIU5
```

An id such as `0:2` is a page and a number in that page. A row keeps its id for life, and no other row ever gets it. The folder now has three files: `heap` holds the pages, `log` holds changes until they're safely in `heap`, and `map` is the map.

If the map is lost, the rows are still there, and a sweep finds the room again.

```console
$ rm yard/map
$ ./rowroom map yard
page=0 free=8128 shown=0 low
$ ./rowroom sweep yard
swept pages=1 raised=1 lowered=0 damaged=0
$ ./rowroom map yard
page=0 free=8128 shown=8128 right
```

## Commands
| Command | What it does |
|-|-|
| `create TABLE` | Makes an empty table in the folder TABLE |
| `insert TABLE ROW...` | Adds rows, and prints their ids |
| `update TABLE ID ROW` | Changes a row, and keeps its id |
| `get TABLE ID...`, `delete TABLE ID...` | Prints or removes rows |
| `scan TABLE` | Prints every row after its id, in order of id |
| `map TABLE` | Prints each page's true free space, what the map shows, and whether that's `right`, `low` or `high` |
| `sweep TABLE` | Sets every map entry from its page |
| `trim TABLE` | Removes the empty pages at the end of the file |
| `run TABLE [SCRIPT...]` | Carries out the requests in several scripts at once, or those on standard input |

Rows that begin with a dash go after `--`, as in `insert yard -- --help`.

| Exit code | What it means |
|-|-|
| 1 | A row was missing, a request was refused, or a listing, a sweep or a trim came to a damaged page |
| 2 | The command line is wrong, or the table is missing, already there or in use |
| 3 | A file or the output failed, the log is damaged, or `heap` or `log` has a hard link |

What an answer says is durable by the time it's printed. A request that got no answer may or may not have been carried out. `scan` and `map` list every page that they can, and then name each of the others once.

### Scripts and writers
A script is a file or a named pipe. Its lines are `insert ROW`, `update ID ROW`, `get ID`, `delete ID`, `sweep` and `trim`. An update's ROW is all that follows the one space after the id, and may be empty. Each request gets one line, which begins with `inserted`, `updated`, `found`, `deleted`, `swept`, `trimmed`, `missing` or `refused:`. With several scripts, the script's number comes first. A script that can't be read to its end gets a refusal.

Each script is a *writer*, and the writers take turns. Any other command that changes rows is a single writer. To insert, a writer *claims* the first page that shows enough room, which keeps the other writers from adding rows there. It fills that page until a row doesn't fit, and gives it up then or when its script ends.

`scan` can feed `run`. This line deletes the jobs whose first word is `done`, and updates can be sent in the same way.

```sh
./rowroom scan yard | awk '$2 == "done" { print "delete " $1 }' | ./rowroom run yard
```

The listing is the table as it stood at one moment, before any of that run's requests, whichever end starts first. `run` leaves the table free until its first request, and `scan`, like `map`, lets go of it without waiting for its output to be read.

### Updating a row
A row's *home* is the page in its id. Its new bytes go to the first of these that can take them, counting the room that the row already takes there:
1. its home, unless the row has moved away and another writer has claimed that page;
2. the page that it has moved to, if any;
3. the page that this writer's insert would use. That uses up one of the page's row numbers, which never names a row.

A moved row keeps 20 bytes of its home, and takes its size plus 8 in the other page. A get reads those two pages and no more, and the row is out of reach if either is damaged.

### Trimming the file
A trim removes pages from the end for as long as the last one is empty and no writer has claimed it, not even the one that asks. It answers with the pages that are left and those that went, as in `trimmed pages=3 removed=2`, once the file has shrunk. Nothing trims unless it's asked to.

A trim stops at a damaged page, which it keeps and reports, and still removes the empty pages after it. If a page can't be read, it removes nothing and exits with 3.

An id in a page that went stays `missing`, even once the file has grown again. So the rows of a page that's added after a trim may not be numbered from 1.

## Limits
**Rows and space**
- A row has up to 8,152 bytes, and no line break.
- A short row may be unable to leave a full page. If its old size and its home's free space come to less than 12 bytes, an update that doesn't fit there gets `refused: no room to move 0:1`, and changes nothing. Deleting or shrinking other rows in that page makes the room.
- A trim moves no row, so one row in the last page keeps the file as long as it is. A trim also needs some disk space itself, and may fail on a full disk.
- Requests aren't transactions. A crash may keep some of one command's rows and not the rest.

**Sharing a table**
- One process has the table at a time. Any other waits up to 10 s, and then exits with 2 and changes nothing. A large `get` holds the table until its output is read.
- So a `scan` that feeds `run` has to finish reading the table within 10 s of the first request. 200,000 of the largest rows, 1.6 GB, took under 3 s from the cache. For a slower scan, go through a file. If another of that run's scripts sends a request before `scan` has the table, it's `scan` that waits.
- What a pipe or a terminal hasn't yet taken from `scan` or `map` stays in memory, which can be the whole listing. List a table that's larger than memory into a file.
- A writer ends at its input's first end, so a named pipe has to be held open between senders.

**Backups and damage**
- A backup is a plain copy of the whole folder, made while no command runs. An older copy of a page or of the file `heap` can pass for the current one, and then rows are lost and ids are reused with no warning.
- While `heap` or `log` has a second name, as after `cp -al`, a command that takes the table changes nothing, says `hard link` and exits with 3. Remove the other name, and the table works again. A `map` that has a second name is replaced when it's next saved, and the other file keeps its bytes.
- If `heap` or `log` is swapped for an exact copy during a command, every answered change is kept, but the command may stop with 3, naming the file. A copy isn't exact if the command has written or replaced that file by the time the copy takes its place.
- No command repairs or removes a damaged page, or rescues a table whose log is lost or damaged. A log that's cut short, or damaged at its end, looks like one that a crash tore, and loses those changes.

## Older releases
Tables from every earlier release open as they are. Going back may not work, since an earlier release calls what it doesn't know damaged:
- One from before `update` can't read a page that has part of a moved row, or a log that has an update.
- One from before `trim` may refuse the log once a trim has removed a page.
- One from before the log kept a count of moved rows may refuse the log once a row has moved.

## How it works
- **`heap`** has pages of 8,192 bytes, each with a checksum and 8,176 bytes for rows. A row takes its size plus 8. A row that has moved is a *guest* in its new page, and its home has a *forward* that leads straight there. Guests are numbered by one count for the whole table, so a forward whose guest the disk has lost never leads to another. A page's *true free space* is 8,176 less what its rows, guests and forwards take. It's *damaged* if it's cut short, or its checksum or its records are wrong.
- **`log`** has the latest changes, in batches called *commits*. A *checkpoint* moves them into `heap` and empties the log, but for the number of pages, the number that a new page's rows begin at, and the count of guests. There's one when a command ends, when a trim has removed pages, and whenever the log or the changed pages reach 32 MiB, so the log passes that size by one request at most. Every command first finishes what a crash left in the log, and says if it drops a torn end. If the disk is too full for that, `get`, `scan` and `map` warn, and read the changes from the log.
- **`map`** has a byte for each page, which is its free space in steps of 32 bytes. It's written at checkpoints, with no sync, and may hold any bytes at all. A search goes through a tree of maximums above those bytes. If a page turns out to be fuller than the map said, the insert corrects the entry and searches again.

## What's proved and what's only tested
**It's proved** what each request does to the open table, in memory. Given a sound table and a disk that works, an insert, an update, a delete or a trim leaves the other rows alone, and a wrong map never fails an insert or an update. The file doesn't grow while an unclaimed page shows the room and has it, and a sweep makes every entry right. It's also proved that no answer is printed until a commit has succeeded.

**It's only tested** that the table is the same after it's saved and opened again, with or without a crash. So it's tests that show that rows survive a kill or a power cut. The same goes for all that's around the engine, such as scripts, listings and exit codes.

The proofs assume that `heap` doesn't change while a request reads it. Those which say that a request succeeds, or what an insert or an update does to the map and the file's size, also assume that the reads succeed. Saving a request can still fail, as on a full disk. No proof says that the program never panics.

### Proved, in more detail
- **Rows.** An insert adds its row under an id that the open table has never given out. A get returns the row that its id names, and only reports damage that's there. An update gives its id the new bytes and leaves no old copy, and a delete removes both parts of a moved row. If one of these fails before it comes to be saved, it changes no row. A page's bytes decode to what was encoded.
- **Other rows.** No insert, update, delete or trim changes what another id gives. For a row that moves or has moved, this relies on no two forwards leading to the same place, and none to a place that a new guest could get. Each of the four keeps that true when it succeeds.
- **A wrong map.** Whatever the map holds, the insert of a row of up to 8,152 bytes succeeds, and only uses a new page or one that it has just seen to have the room. A failed read only stops it at the page that it has chosen. An update only fails if the row is too large, its own pages are damaged or it has no room to move.
- **Growth.** A search ends, and finds an unclaimed page that shows enough room whenever there is one. An insert or an update adds one page at most, and only if every page that showed the room and had it is claimed. Nothing else adds a page, apart from recovery.
- **Entries.** An insert, an update or a delete leaves right the entries of the pages that it changes, and makes none wrong. After a sweep, every entry is its page's true free space, rounded down to the step, or zero for a damaged page. The sweep lists just the damaged pages, and has saved the entries durably.
- **Writers.** No two writers hold the same page. An insert's row goes into its own writer's page, and an update never moves one into another's. An update goes home or stays where it lies whenever "Updating a row" says so. When the end of a writer's input is handled, its claim ends, and the others keep theirs.
- **Trims.** A trim removes all the empty, unclaimed pages at the end, and no others, and leaves the other entries and the claims alone. It reports damage just when it stops at an unclaimed page that's damaged, and removes nothing if a read fails. If pages went, it's only answered after a checkpoint.
- **The order of saving.** A commit that has changes writes to the end of the log, and then syncs it and checks its name. A checkpoint commits first. Before it empties the log, it cuts off any trimmed pages, writes each changed page in its own place and syncs that work. If it wrote a page, it also checks `heap`'s name. That these checks notice a swap is only tested. After each request, the log and the changes that wait for it come to less than 32 MiB, and so do the changed pages, except in `get`, `scan` and `map`.

### Only tested, in more detail
- **Crashes.** Answered requests survive kills, power cuts, torn writes and failed syncs, even in a checkpoint, a trim or a recovery. Afterwards an updated row is there once and whole, and no id is reused. A torn end of the log is reported before it's dropped, and is told from earlier damage where NOTES.md says that it can be. No proof covers what a commit holds, or how it's replayed.
- **Disks.** On a full disk, `get`, `scan` and `map` show every answered change, and a power cut doesn't undo what they showed unless a sync has failed. No lost page write lets an id reach another's moved row. The checksum notices damage, and a table opens whatever has become of its map.
- **Files.** No answered change is lost to a hard link, a swap for an exact copy, or a move of the table's folder, which the command keeps to even if another table takes its name. A heap file that had pages and has gone isn't made again. Older releases' tables open.
- **Requests.** A row that has to move goes to the very page that an insert would take, a get reads two pages at most, and the file has shrunk when a trim is answered.
- **Scripts and listings.** A request only waits a few turns for a busy script. `scan` and `map` list or report each page, and let go of the table whether or not anyone reads their output. A scan into a file keeps none of its listing in memory.

**Checked on every call:** a page that's read from the disk has to match its checksum. If a page changes on the disk in the middle of an insert or an update, the program stops rather than overfill it.

## Working on it
NOTES.md has the rules that must always hold, and the finer points of behavior. A change has to pass `stet prove --thorough` and then `stet test --thorough --scripts`.

| Where | What's there |
|-|-|
| src/main.stet | The command line |
| src/writers.stet, script.stet, session.stet | Reading scripts, taking turns and answering requests |
| src/listing.stet | `scan` and `map` |
| src/table_folder.stet | Finding and locking a table. Its first lines give the steps of opening one |
| src/engine.stet | Choosing pages by the map, and sweeps and trims. Start here |
| src/free_map.stet, max_tree.stet, map_file.stet | The map, its tree and its file |
| src/heap.stet, heap/, page.stet, log.stet | Rows, pages, the log and recovery |
| src/*.tests | Tests of one module, and of the engine against a model and through crashes |
| src/commands/ | Tests of whole commands on a simulated machine, by subject |
| test/ | Scripts that run the built program |
