# Reviews

## 2027-01-09, at 6153463
One bug, which needs someone to swap a file during a run. None was found in `trim`.

### What I tried
All of it was on the built program.
- 188,000 random requests from one to four writers, against a model of README.md's rules, with kills and random maps between runs. 2,168 of the scripts' trims removed pages. Every answer, listing and file size matched.
- 2,280 kills and failed calls, at the reads, writes, syncs, cuts and renames of scripts that trim and regrow, each with another fault in the recovery. No answered change was lost, and no id was reused. I didn't simulate power cuts.
- Trims of an empty table, through a link, on a full disk, at a damaged, cut or unreadable page, and of a table that the build before `trim` was killed on.
- Rows of odd bytes and characters, rows that look like options, huge ids, closed and non-blocking streams, signals, 900 pipes at once, a writer and a reader that were idle for over 5 minutes, and a table inside another.
- A million moved rows, 2,000 trims in one script, a trim of 38,000 pages and a map that was high for all of them. Nothing took over about 3 s.

### Bugs
**1. An answered row is lost, with no warning, if `heap` is replaced by an exact copy during a `run` and the old file is kept.**
```sh
rowroom create yard
rowroom insert yard first
{ echo 'get 0:1'; sleep 1; mv yard/heap heap.old; cp heap.old yard/heap; echo 'insert second'; } |
  rowroom run yard
rowroom scan yard
rowroom insert yard third
```
- *Right answer:* once `second` has been answered, `scan` lists it and `third` gets another id, by rules 1, 6 and 8 in NOTES.md. Their exceptions are a bad log and damaged or unreadable pages, and there's neither here. The run may stop with 3. It does so, and loses nothing, if the copy is just renamed over `heap`.
- *What it did:* the run printed `inserted 0:2` and exited with 0. `scan` listed only `0:1 first` and exited with 0, and `third` got `0:2`. Nothing went to standard error.
- Renaming a copy over `heap` loses the row too if the old file has a second hard link, as it would in a snapshot.

### For the owner to decide
These keep to the documents, or aren't covered by them, but could hurt.
1. **An older `heap` is taken for the current one.** Copy `heap`, insert a row and put the copy back. If the number of pages is the same, the row is gone without a warning, and its id is given out again. Should that be noticed?
2. **A backup that's copied across a trim may not open.** With `heap` from before the trim and `log` from after it, even `scan` and `get` exit with 3 and `the log doesn't match the heap file`, though every row is there. One stray byte at the end of `heap` does the same. The other way round, the trimmed pages are called damaged. README.md doesn't say how to make a backup, and there's no rescue command, for this or for a lost log.
3. **A damaged page can never be got rid of,** so no trim can go below it, even if it was empty. If the log's last commit is a trim that has cut the file, and that commit is damaged after a kill, all of the trimmed pages come back as damaged ones.
4. **A log that's cut short loses answered rows,** as NOTES.md says. If the cut is exactly between commits, there's no warning, and `scan` exits with 0.
5. **`get` holds the table while its output waits,** unlike `scan`. `get yard IDS… | awk … | run yard` with 20,000 rows of 500 bytes stood still for 10 s, and then `run` exited with 2 and changed nothing.
6. **A row that's `-h` or `--help` isn't stored, and the exit code is 0.** `insert yard a --help` and `update yard 0:1 -h` just print the usage. `--` before the rows works, but README.md doesn't mention it.
7. **A short row in a full page can't grow,** as README.md says. A row of 3 bytes beside one of 8,152 got `refused: no room to move 0:2` for 20 bytes.

## 2027-01-09, a second look, at b016fa6
Four more bugs. Only the third can happen to a healthy table that nobody touches from outside. The code hasn't changed since the first review, so its bug and its questions still stand.

### What I tried
All of it was on the built program.
- 70,000 power cuts. I recorded the calls of scripts that insert, move, delete, sweep and trim, and at each call built files that a cut could leave: any of the unsynced sectors, sizes and names, with zeros or noise in the gaps. 32,000 of those were second cuts, during the recovery. Every table opened with its answered rows, reused no id and had no stray copy.
- A busy writer beside a quiet one, from files and from pipes, and up to 256 processes inserting at once. Of the 256's 5,583 inserts, 3 gave up after 10 s, as NOTES.md allows, and the listing matched the answers.
- A page write that the disk lost, 2,080 flipped bits, hard links, a swapped log, a table moved to another disk during a run, and a map that's a folder, a link or a pipe.
- Listings into a stalled pipe, socket and terminal, a file size limit, writes that fail as on a read-only disk, and scripts that fail, shrink, grow, are reopened or get their own answers appended.

### Bugs
**1. After a write that the disk lost, one id reads, overwrites and deletes another row, with no warning.** The `dd` stands for the lost write.
```sh
rowroom create yard
rowroom insert yard 'job A waiting' 'job B waiting' "$(printf %8100s x)" "$(printf %100s y)"
cp yard/heap heap.old
rowroom update yard 0:1 "job A $(printf %60s lifted)"
dd if=heap.old of=yard/heap bs=8192 skip=1 seek=1 count=1 conv=notrunc
rowroom get yard 0:1     # refused: page 0 is damaged, which is right
rowroom update yard 0:2 "job B $(printf %60s lifted)"
rowroom get yard 0:1
rowroom delete yard 0:1
rowroom get yard 0:2
```
- *Right answer:* `0:1` stays refused, and `0:2` keeps job B. NOTES.md names this very fault, and says that the row is refused and the page's other rows can still be used. Rule 10 says that no other id reaches a row's bytes. README.md warns that an older page loses rows and reuses ids, but here the program had seen the damage, and job B was written after it.
- *What it did:* the second `get` printed `found 0:1 job B …` and exited with 0, and `scan` listed job B under both ids. The delete printed `deleted 0:1`, and then `0:2` got `refused: page 0 is damaged`. An update of `0:1` in place of the delete overwrote job B. A sweep after the lost write said `damaged=0`.

**2. A `scan` of a hard-link snapshot removes answered rows from the live table, with no warning.** No two commands overlap.
```sh
rowroom create yard
rowroom insert yard first
cp -al yard snapshot
rowroom insert yard second
rowroom insert yard third
rowroom scan snapshot
rowroom scan yard
rowroom insert yard fourth
```
- *Right answer:* `yard` still has `third`, and `fourth` gets a new id, by rules 1, 6 and 8. Such a snapshot needn't be usable, and a command may refuse either folder, but listing one mustn't undo the other's rows.
- *What it did:* `yard` listed `0:3 third` before the snapshot was scanned, and not afterwards. `fourth` got `0:3`. Every command exited with 0, and nothing went to standard error.

**3. A script that's a file holds up the other writers until its last line.**
```sh
rowroom create yard
yes 'insert a job from the nightly import' | head -n 3000000 | rowroom run yard |
  shuf | awk '{ print "update " $2 " lifted by crane 4 and stacked in row 17 of block C" }' > batch
{ sleep 1; echo 'get 0:1'; } | rowroom run yard batch /dev/stdin | grep -n '^2 '
```
- *Right answer:* the get is answered soon after it's sent. SPEC.md and README.md call the writers concurrent, and NOTES.md lets only a sweep or a trim hold up the others. With `<(cat batch)` in place of `batch`, it took 0.08 s.
- *What it did:* the get waited about 48 s, and its answer was line 3,000,001, the last. Naming the pipe first didn't help in a like run of inserts. Three files of 100,000 inserts each were answered one whole file after another.

**4. A `scan` that meets a damaged page holds the table until its output is read,** if standard error goes to the same place, as with `2>&1 | less` or a paused terminal.
```sh
rowroom create yard
yes "insert $(printf %500s x)" | head -n 20000 | rowroom run yard > /dev/null
printf Z | dd of=yard/heap bs=1 seek=$((600 * 8192 + 100)) conv=notrunc
rowroom scan yard 2>&1 | { sleep 15; cat > listing; } &
sleep 2; rowroom insert yard urgent
```
- *Right answer:* the insert succeeds at once, as it does with `2>/dev/null` or with no damage. NOTES.md says that `scan` lets go of the table whether or not its output has been read.
- *What it did:* the insert waited 10 s and exited with 2 and `another process is using the table`. The report also landed inside a healthy row's line, as `7:10 … rowroom: page 600 is damaged`.

### For the owner to decide
1. **A request that's sent to a named pipe after its first sender has closed it is dropped in silence.** During `run yard p q`, with `q` still open, I sent `echo 'insert one' > p` and then `echo 'insert two' > p`. Both succeeded, but `two` got no answer and wasn't stored, and `run` exited with 0. A line that was appended to a file script before the run had got to its end was ignored in the same way. Should either be run or refused?
2. **Swapping `log` during a run loses answered rows too,** like `heap` in the first review's bug. After `mv yard/log log.old; cp log.old yard/log`, an insert was answered, and then the run was stopped with SIGTERM. `scan` left the row out and exited with 0. Does that count as a log that's lost, which NOTES.md excepts?
3. **A script that the disk fails to read makes `run` exit with 1,** with a `refused:` line, though the rest of that script was never run. A caller who only checks the code can't tell that from one missing row. README.md gives 3 for a file that failed, and 1 for a refusal.
