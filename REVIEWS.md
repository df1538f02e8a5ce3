# Reviews

## 2027-01-09, at 6153463
One bug, which needs someone to swap a file during a run. None was found in `trim`.

### What I tried
All of it was on the built program.
- 188,000 random requests from one to four writers, against a model of README.md's rules, with kills and random maps between runs. 2,168 of the scripts' trims removed pages. Every answer, listing and file size matched.
- 2,280 kills and failed calls, at the reads, writes, syncs, cuts and renames of scripts that trim and regrow, each with another fault in the recovery. No answered change was lost, and no id was reused. I didn't simulate power cuts.
- Trims of an empty table, through a link, on a full disk, at a damaged, cut or unreadable page, and of a table that the build before `trim` was killed on.
- Rows of odd bytes and characters, rows that look like options, huge ids, closed and non-blocking streams, signals, 900 pipes at once, a writer and a reader that were idle for over 5 minutes, and a table inside another.
- A million moved rows, 2,000 trims in one script, a trim of 38,000 pages and a map that was high for all of them. Nothing took over about 3 s.

### Bugs
**1. An answered row is lost, with no warning, if `heap` is replaced by an exact copy during a `run` and the old file is kept.**
```sh
rowroom create yard
rowroom insert yard first
{ echo 'get 0:1'; sleep 1; mv yard/heap heap.old; cp heap.old yard/heap; echo 'insert second'; } |
  rowroom run yard
rowroom scan yard
rowroom insert yard third
```
- *Right answer:* once `second` has been answered, `scan` lists it and `third` gets another id, by rules 1, 6 and 8 in NOTES.md. Their exceptions are a bad log and damaged or unreadable pages, and there's neither here. The run may stop with 3. It does so, and loses nothing, if the copy is just renamed over `heap`.
- *What it did:* the run printed `inserted 0:2` and exited with 0. `scan` listed only `0:1 first` and exited with 0, and `third` got `0:2`. Nothing went to standard error.
- Renaming a copy over `heap` loses the row too if the old file has a second hard link, as it would in a snapshot.

### For the owner to decide
These keep to the documents, or aren't covered by them, but could hurt.
1. **An older `heap` is taken for the current one.** Copy `heap`, insert a row and put the copy back. If the number of pages is the same, the row is gone without a warning, and its id is given out again. Should that be noticed?
2. **A backup that's copied across a trim may not open.** With `heap` from before the trim and `log` from after it, even `scan` and `get` exit with 3 and `the log doesn't match the heap file`, though every row is there. One stray byte at the end of `heap` does the same. The other way round, the trimmed pages are called damaged. README.md doesn't say how to make a backup, and there's no rescue command, for this or for a lost log.
3. **A damaged page can never be got rid of,** so no trim can go below it, even if it was empty. If the log's last commit is a trim that has cut the file, and that commit is damaged after a kill, all of the trimmed pages come back as damaged ones.
4. **A log that's cut short loses answered rows,** as NOTES.md says. If the cut is exactly between commits, there's no warning, and `scan` exits with 0.
5. **`get` holds the table while its output waits,** unlike `scan`. `get yard IDS… | awk … | run yard` with 20,000 rows of 500 bytes stood still for 10 s, and then `run` exited with 2 and changed nothing.
6. **A row that's `-h` or `--help` isn't stored, and the exit code is 0.** `insert yard a --help` and `update yard 0:1 -h` just print the usage. `--` before the rows works, but README.md doesn't mention it.
7. **A short row in a full page can't grow,** as README.md says. A row of 3 bytes beside one of 8,152 got `refused: no room to move 0:2` for 20 bytes.
