# Hang the Weights

This program makes puzzles about leverage for a math class. Each puzzle is a hanging mobile with
empty pans, and a student has to put one weight in each pan so that every arm balances. A weight's
pull is its size times its distance from the pivot, and only one placement works. You choose the
weights, and the program saves a sheet to print and a key that shows the arithmetic at each arm.

## Make a puzzle and its key

Build the program once by running `stet build` in this folder, which writes it to tmp/main. Then give
it some different whole numbers as weights. Five to twelve small ones suit a printed page.

    $ tmp/main 1 2 3 4 5 6 --seed 12
    No. 12: 6 weights on 3 arms, with 0 revealed
    puzzles/12-puzzle.svg
    puzzles/12-key.svg

The last two lines name the files that it saved. Open each in a browser, and print it.

`--seed 12` gives the puzzle its number, which is printed on both sheets. The same command always
gives the same puzzle. If you leave `--seed` out, the program picks a number that's free in the folder.

## Make a class set

Add `--set` to give each student a different puzzle with the same weights.

    $ tmp/main 1 2 3 4 5 6 --set 30 --seed 12
    No. 12: a set of 30 puzzles with 6 weights
    puzzles/12-set-puzzles.html
    puzzles/12-set-keys.html

Open each file in a browser and print it, on Letter or A4, to get one sheet on each page. Wide mobiles
come out larger in landscape. The puzzles are headed "No. 12-1" and so on, and have a line for a name.
No two of them have the same groups of weights below their arms. With five or more weights, every
sheet has an arm with three hooks, unless you give `--easy`.

The keys begin with a page to mark from. It lists each sheet's weights as their pans hang from left to
right, with the higher pan first in a tie. A row has a star, as in "12-22*", if it lists a pan before
a higher one whose middle is less than half a pan's width to its right. Those two may look in line, so
mark that sheet from its full key.

For a late student, or one who needs help, you can make one sheet by itself. This is the seventh
sheet of that set, with two weights already hung:

    $ tmp/main 1 2 3 4 5 6 --sheet 7 --seed 12 --hints 2
    No. 12-7: 6 weights on 3 arms, with 2 revealed
    puzzles/12-7-puzzle.svg
    puzzles/12-7-key.svg

It comes out just as it would in a set with the same options, whatever the size of that set, and
whether or not you saved it.

## Options

| Option | What it does |
|-|-|
| `--seed N` | It makes puzzle or set number N. The mobile depends only on the weights, the number, `--easy` and a sheet's place in its set. |
| `--easy` | It hangs just two loads from each arm, so that a student can share out the total from the top down, with no guessing. Otherwise an arm has two or three. Both sheets are headed as in "No. 12 (easy)" whenever you give it, and only then. |
| `--hints N` | It reveals at least N weights. |
| `--show W` | It reveals the weight W, on top of whatever would be revealed without it, and on every sheet of a set. Repeat it for more, as in `--show 6 --show 2`. |
| `--set N` | It makes a class set of 2 to 40 puzzles. |
| `--sheet N` | It makes sheet N of a set by itself. It needs `--seed`, and can't go with `--set`. |
| `-o`, `--out FOLDER` | It saves there in place of puzzles/. |
| `--replace` | It replaces the two files that this run would save, whatever they hold. It needs `--seed`. |

`--hints` and `--show` change no mobile, key or heading, so students who get different help can share
one key. Save each version in its own folder, since they share a number.

`--show` has to be one of the weights, and together with the hints it has to leave a pan empty. If it
would fill a puzzle, or any one sheet of a set, the run names that sheet and saves nothing. Ask for
fewer hints, or show fewer weights.

The program exits with 2 for that or any other mistake in the command line, and with 1 if it can't
save or refuses to.

## Limits and printed sizes

The weights can add up to 1,000,000, and the most that allows, 1 to 1,413, takes about a second. With
fewer than about eight weights, different numbers often give the same mobile, or its mirror image.

A set can have up to twenty weights. Two weights allow one sheet, three allow 3, four allow 15, and
five to twenty allow 40. A set of 40 takes under a second with a few small weights, and about 12
seconds with twenty very heavy ones.

More weights print smaller, and a run doesn't warn of it. This is about how large a puzzle's distances
print on upright Letter paper, over ten sets of 40 each:

| Weights | Usually | Usually with `--easy` | At the smallest |
|-|-|-|-|
| Ten, 1 to 10 | 9 points | 6.5 points | 6.3 points |
| Twelve, 1 to 12 | 7 points | 8 points | 5.4 points |
| Twenty, 1 to 20 | 4.7 points | 3.7 points | 3.4 points |

From about 40 weights, some may be revealed though you didn't ask, because the solver gives up on
ruling out other placements. That's rare up to 50, common at 60 and usual from 80. With `--easy` it
starts at about 110, and nearly always happens from 120. The key's "only placement that works" then
takes the revealed weights as given.

## When a file is lost, or already there

Every run saves a pair of files, and these rules apply to that pair alone, whatever other files have
its number. Without `--seed`, a set gets a number that no set or sheet of one has in the folder.

**Without `--replace`,** no saved file is changed. A file that's already there, byte for byte, is left
alone, and a missing one is saved. If either holds anything else or can't be read, the run names it
and saves nothing. A larger set counts as something else. So do files from earlier versions that lack
the "(easy)" in a heading or the stars on the page to mark from.

**To make a lost key again,** give the weights and the number that are printed on the puzzle, and
`--easy` if it says so. To save the key beside a puzzle that reveals weights, also give `--show` for
each that's crossed off. If it was made without `--show`, `--hints` with the number that are crossed
off works too.

**With `--replace`,** either file is replaced even if it's read-only or unreadable. A folder never is:
if one has either name, the run names it and changes nothing. The old puzzle is removed first, so that
it's never left beside the new key. If something such as a full disk then stops the run, it says that
the puzzle is gone.

**A symbolic link** is followed within the folder, but never out of it, so two folders can't share a
key by a link. The run names a link that leads out and saves nothing, even if it leads to the right
sheet. `--replace` replaces any link itself, and leaves what it leads to alone.

## What is proved, and what is only tested

The proofs are about the puzzle that the program works out, and about when it may change a file.

**These are proved** of every puzzle and set that gets made:
- Only one placement uses each weight once, keeps the revealed weights and balances every arm. At
  least one pan is left empty, and the code that draws the puzzle is never given the answer.
- `--hints N` reveals exactly N weights, or more if the solver gave up. `--show` adds just the weights
  that it names, each in its right pan, and changes no mobile and no key.
- A set has as many puzzles as you asked for, all with your weights, and no two group them alike. It
  keeps the rule about three hooks, and with `--easy` no arm has three.
- A sheet has the same mobile and answer whatever the size of its set and the number of hints, and
  `--sheet` makes the very puzzle that's in a set with the same options.
- Without `--replace`, no file is removed or saved over, and nothing is saved unless each of the two
  files is missing or already right. With it, only those two are removed or saved over, and a name is
  only saved to once it has been cleared or seen not to be a link.

**These are checked on every run,** and it's proved that a puzzle that breaks one is never saved:
- There's one pan for each weight, the answer uses each weight once, and every arm balances exactly.
- Every arm has two or three hooks, none at its pivot, and each load hangs below its arm.
- No two rods, strings or pans take up the same place.

**The rest is only tested:**
- The tests check that mobiles are found, that they branch and are compact, that the solver doesn't
  give up on classroom puzzles, and that a number keeps its puzzle from one version to the next. For a
  single puzzle, they check that `--hints` keeps the mobile and that `--easy` gives two hooks.
- Scripts read about 100 puzzles and 20 sets back from their saved files, to check all that's drawn:
  the scale, that nothing touches, the headings, the arithmetic and the page to mark from. They
  estimate text from Helvetica's widths.
- That each sheet of a set prints on one page is tested in Chromium, if it's installed, and in no
  other browser.
- The tests cover reading the options, naming the files, the messages, links, and what `--replace`
  gets past. They also check that a crash, a failing disk or a second run at once never leaves a puzzle
  beside the wrong key, and that a `--replace` that fails says if the puzzle is gone.

## The code

NOTES.md has the rules that a change has to keep. `stet prove --thorough` proves the claims, and
`stet test --thorough --scripts` runs all the tests. These are the modules in src/:

| Job | Modules |
|-|-|
| The command | `main` reads the `options`, has a `handout` made of one puzzle or a set, and has it saved. |
| The rules | `mobile` defines balance, and `puzzle` states the rules as claims. |
| Making | `builder` drafts mobiles with `lever` and `layout`, `solver` looks for other placements, and `maker` picks the best draft. `class_set` asks it for one sheet after another, each with a new `grouping`. |
| Drawing | `sheet` draws a puzzle and its key, with `picture` and `working`, and `marking` draws the page to mark from. Both build on `page`, and `booklet` gathers a set's pages. |
| Saving | `naming` names a run's two files, and `saving` saves them. It asks `links` where a link leads. |

A module's tests are in the .tests file beside it, and replacing.tests and failing_disks.tests have
more for `saving`. Shared helpers are in main.tests, samples.tests and occupants.tests.

The scripts in test/ try the built program, and share no code with it. Three files there are their
libraries: program.py runs it, sheet_rules.py checks a puzzle and its key, and ink.py measures an SVG.
ink.py has to be taught any new kind of shape.
