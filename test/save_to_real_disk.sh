#!/bin/sh
# Runs the built program, $PROGRAM, in an empty folder, where its limits on files are enforced.
set -eu

# Takes an exit status and the program's arguments. The run has to end with that status, and what it
# says is left in the file "message".
expect_exit() {
  expected=$1
  shift
  status=0
  "$PROGRAM" "$@" 2> message || status=$?
  if [ $status != "$expected" ]; then
    echo "$*: exited with $status, not $expected" >&2
    exit 1
  fi
}

"$PROGRAM" 1 2 3 4 5 6 --seed 3
"$PROGRAM" 1 2 3 4 5 6 --seed 3 --out new/folder
cmp puzzles/3-puzzle.svg new/folder/3-puzzle.svg
cmp puzzles/3-key.svg new/folder/3-key.svg

"$PROGRAM" --help > help
grep -q WEIGHT help
grep -q -e "--show W" help

# The same puzzle again leaves its files alone, and doesn't just write the same bytes.
before=$(ls -i puzzles)
"$PROGRAM" 6 5 4 3 2 1 --seed 3
[ "$(ls -i puzzles)" = "$before" ]

# A key that can't be read is named, and no puzzle is saved beside it.
mkdir odd odd/1-key.svg
mkfifo odd/2-key.svg
ln -s nowhere odd/3-key.svg
for seed in 1 2 3; do
  expect_exit 1  1 2 3 --seed $seed --out odd > output
  [ ! -s output ]
  grep -q "odd/$seed-key.svg" message
done
[ "$(echo $(ls -A odd))" = "1-key.svg 2-key.svg 3-key.svg" ]

# A run that can't print what it replaced has failed, so it says what became of the puzzle.
if [ -w /dev/full ]; then
  expect_exit 1  1 2 3 --seed 3 --replace > /dev/full
  grep -q "puzzle is gone" message
fi

# Of several runs at once with one number, just one saves, and both sheets are its own.
for last in 4 5 6 7 8 9; do
  ("$PROGRAM" 1 2 3 $last --seed 1 --out race && echo $last >> winners) &
done
wait
[ "$(wc -l < winners)" -eq 1 ]
"$PROGRAM" 1 2 3 "$(cat winners)" --seed 1 --out alone
diff -r race alone

# A set that the weights don't allow is a mistake, so not even its folder is made.
expect_exit 2  1 2 4 8 --set 16 --out never
[ ! -e never ]

# A set is refused if --show would fill any one sheet. No hint is dropped to make room.
expect_exit 2  1 2 3 4 5 6 --set 30 --seed 1 --hints 3 --show 1 --show 2 --show 3 --out full \
  > output
[ ! -s output ]
grep -q -e --show message
[ -z "$(ls -A full)" ]
