# rowroom

A storage engine for rows of many sizes that keep arriving and leaving. It keeps them in a heap file, and finds room for a new one through a map that has one rough byte for each page, under a tree of maximums. Rows are logged. The map isn't, so inserts repair it as they go, and a sweep recovers the room that it has forgotten.

Build it with `stet build -o rowroom`.

```console
$ ./rowroom create yard
$ ./rowroom insert yard "lift MSKU1" "stack TGHU7"
inserted 0:1
inserted 0:2
$ printf 'delete 0:1\nget 0:2\n' | ./rowroom run yard
deleted 0:1
found 0:2 stack TGHU7
$ rm yard/map
$ ./rowroom map yard
page=0 free=8157 shown=0 low
$ ./rowroom sweep yard
swept pages=1 raised=1 lowered=0 damaged=0
$ ./rowroom map yard
page=0 free=8157 shown=8128 right
```

## Commands
| Command | What it does |
|-|-|
| `create TABLE` | Makes an empty table in the folder TABLE |
| `insert TABLE ROW...` | Adds rows, and prints their ids, as PAGE:NUMBER |
| `get TABLE ID...`, `delete TABLE ID...` | Prints or removes rows |
| `scan TABLE` | Prints every row after its id |
| `map TABLE` | Prints each page's true free space, what the map shows, and whether that's `right`, `low` or `high` |
| `sweep TABLE` | Sets every map entry from its page |
| `run TABLE [SCRIPT...]` | Runs one concurrent writer for each script, which may be a named pipe, or one for standard input |

A script's lines are `insert ROW`, `get ID`, `delete ID` and `sweep`. Each request gets one line, which begins with `inserted`, `found`, `deleted`, `swept`, `missing` or `refused:`. With several scripts, the script's number comes first. What an answer says is durable by the time it's printed.

The exit code is 1 if a row was missing, a request was refused or a damaged page couldn't be listed or swept. It's 2 for a wrong command line, or a table that's missing, already there or in use. It's 3 if a file or the output failed, or the log is damaged. A request that then got no answer may or may not have been carried out.

## How it works
- **`heap`** has pages of 8,192 bytes, each with a checksum and 8,176 bytes for rows. A row takes its size plus 8, and has up to 8,152 bytes, with no line break.
- **`log`** has the commits since the last checkpoint. Every command first finishes what a crash left there.
- **`map`** has each page's free space in steps of 32 bytes. It's written at checkpoints, with no sync, and may hold any bytes at all.

A writer claims the first page that shows enough room, which hides that page from the other writers, and fills it until a row doesn't fit. If the page turns out to be fuller than the map said, the insert corrects the entry and searches again. src/engine.stet has that logic.

## How we know
**Proved**
- A search of the map finds an unclaimed page that shows enough room, whenever there is one.
- Whatever the map says, an insert only uses a new page, or one that it has just seen to have the room. It only sets an entry from that entry's page, or to zero if the page is damaged or can't be read.
- An insert adds at most one page, and succeeds in doing so only if every page that still shows enough room is another writer's.
- No two writers hold the same page, and a row goes into its own writer's page.
- After a sweep, each entry in memory is the free space that its page reported, rounded down to the step, or zero for a page that the sweep lists as damaged. Reading pages and saving the map are only tested.
- Answers are printed, and a checkpoint writes its pages, only after a commit has succeeded. A commit that has changes syncs the log. That the log holds the right bytes is only tested.

**Only tested**
- Answered requests survive kills, power cuts, torn writes and failed syncs, even during recovery.
- Rows read back as they were written, and a wrong, missing or unreadable map never fails an insert.
- An id that was printed is never used for another row.

**Checked on every call:** the program would stop sooner than overfill a page, and a page that's read from the disk has to match its checksum.
