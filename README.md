# Hang the Weights

Makes hanging mobile puzzles about leverage. Give it a set of different whole-number weights, and it
saves two SVG sheets. The puzzle is a branching mobile with empty pans, which only one placement of
the weights will balance. The key shows that placement, and the arithmetic at each arm.

    stet build                                     # writes tmp/main
    tmp/main 1 2 3 4 5 6 7                         # a new puzzle each time, saved in puzzles/
    tmp/main 1 2 5 10 20 50 --seed 12 --out week1  # week1/12-puzzle.svg and week1/12-key.svg
    tmp/main 1 2 3 4 5 6 7 8 --easy --hints 2

| Option | What it does |
|-|-|
| `--seed N` | Makes puzzle number N, which is printed on both sheets. The same weights, number and `--easy` give the same mobile. |
| `--easy` | Hangs just two loads from each arm, so that a student can share out the total from the top down, with no guessing. Otherwise an arm has two or three. |
| `--hints N` | Reveals at least N weights. The mobile stays the same, so a class can share one key. |
| `-o`, `--out FOLDER` | Saves there in place of puzzles/. |

Five to twelve small weights suit a printed page. The weights can add up to 1,000,000, and the most
that allows, 1 to 1,413, takes about a second. It exits with 2 for a mistake in the command line, and
with 1 if it can't save.

## How sure it is

**Proved:** no placement but the key's uses each weight once, keeps the revealed weights and balances
every arm. The solver can't overlook one.

**Checked on every run,** with a proof that no puzzle gets past the checks:
- There's one pan for each weight, and the key uses each weight exactly once.
- Every arm balances exactly, counting everything below it.
- No two parts of the layout collide. Working out where each part hangs is only tested.

**Only tested:** that a mobile is always found, that pans are left to fill, and everything about the
sheets: that they show the mobile that was checked, to scale, that the puzzle gives away only its
revealed weights, and that the key's arithmetic is right. test/read_sheets.py rebuilds mobiles from
the saved SVG alone, and tries every placement where at most eight pans are empty.

## The code

In src/, `mobile` defines balance, and `puzzle` states the rules as claims. `builder` drafts mobiles
with `lever` and `layout`, `solver` looks for other placements, and `maker` picks the best draft.
`picture`, `working` and `sheet` draw the pages.
