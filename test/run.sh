#!/bin/sh
# Tests the output and exit codes of the built program, $PROGRAM. It runs in an empty folder.
set -eu

# Runs a command, saves what it prints in the files out and err, and checks its exit code.
expect_exit() {
  expected_code=$1
  shift
  code=0
  "$@" > out 2> err || code=$?
  if [ "$code" != "$expected_code" ]; then
    echo "$*: expected exit code $expected_code, but got $code: $(cat err)"
    exit 1
  fi
}

expect_text() {
  grep -qF -- "$2" "$1" || { echo "expected '$2' in $1, but got: $(cat "$1")"; exit 1; }
}

expect_exit 0 "$PROGRAM" create yard
expect_exit 0 "$PROGRAM" insert yard 'lift MSKU1' "$(printf 'not UTF-8: \377')"
expect_exit 0 "$PROGRAM" get yard 0:1 0:2
printf 'found 0:1 lift MSKU1\nfound 0:2 not UTF-8: \377\n' | cmp - out

expect_exit 2 "$PROGRAM" insert yard "$(printf 'two\nlines')"
expect_text err "a row can't have a line break"

expect_exit 0 "$PROGRAM" update yard 0:1 "$(printf 'nor this: \376')"
expect_exit 2 "$PROGRAM" update yard 0:1 "$(printf 'two\nlines')"
expect_text err "a row can't have a line break"
expect_exit 0 "$PROGRAM" get yard 0:1
printf 'found 0:1 nor this: \376\n' | cmp - out

# A map that nobody will ever write to mustn't hold up an insert.
rm yard/map
mkfifo yard/map
expect_exit 0 timeout 20 "$PROGRAM" insert yard stack
expect_text err "going on without the map"

# Two writers on one pipe would each get pieces of the other's lines.
expect_exit 0 "$PROGRAM" create dock
seq -f 'insert job %0200g' 20000 | expect_exit 2 "$PROGRAM" run dock /dev/stdin /dev/stdin
expect_text err "two of the scripts are the same pipe"
expect_exit 0 "$PROGRAM" scan dock
cmp /dev/null out

# While a snapshot shares the table's files, no command takes either of them.
expect_exit 0 "$PROGRAM" create quay
expect_exit 0 "$PROGRAM" insert quay first
cp -al quay snapshot
cat quay/* > before
for table in quay snapshot; do
  for command in "insert $table second" "update $table 0:1 x" "get $table 0:1" "delete $table 0:1" \
    "scan $table" "map $table" "sweep $table" "trim $table" "run $table /dev/null"; do
    expect_exit 3 "$PROGRAM" $command
    expect_text err "hard link"
    cmp /dev/null out
    cat $table/* | cmp - before
  done
done

rm -r snapshot quay/map
ln quay/heap quay/map
expect_exit 3 "$PROGRAM" insert quay second
expect_text err "hard link"

# A map that's another file's second name fails no request, and that file keeps its bytes.
echo 'crane 4 is out of order' > notes
for command in "insert quay second" "sweep quay"; do
  ln -f notes quay/map
  expect_exit 0 "$PROGRAM" $command
  cmp /dev/null err
  echo 'crane 4 is out of order' | cmp - notes
done

expect_exit 0 "$PROGRAM" get quay 0:1
expect_text out "found 0:1 first"

expect_exit 0 "$PROGRAM" --help
expect_text out usage
