#!/bin/sh
# Runs the built program, $PROGRAM, in an empty folder, where its limits on files are enforced.
set -eu

"$PROGRAM" 1 2 3 4 5 6 --seed 3
"$PROGRAM" 1 2 3 4 5 6 --seed 3 --out new/folder
cmp puzzles/3-puzzle.svg new/folder/3-puzzle.svg
cmp puzzles/3-key.svg new/folder/3-key.svg

"$PROGRAM" --help > help
grep -q WEIGHT help
