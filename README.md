# Hang the Weights

Makes hanging mobile puzzles about leverage. Give it a set of different whole-number weights, and it
saves two SVG sheets. The puzzle is a branching mobile with empty pans, which only one placement of
the weights will balance. The key shows that placement, and the arithmetic at each arm.

    stet build                                     # writes tmp/main
    tmp/main 1 2 3 4 5 6 7                         # a random puzzle, saved in puzzles/
    tmp/main 1 2 5 10 20 50 --seed 12 --out week1  # week1/12-puzzle.svg and week1/12-key.svg
    tmp/main 1 2 3 4 5 6 7 8 --easy --hints 2
    tmp/main 1 2 5 10 20 50 --show 50              # the 50 is already hung
    tmp/main 1 2 3 4 5 6 --set 30 --seed 12        # a different puzzle for each of 30 students
    tmp/main 1 2 3 4 5 6 --sheet 7 --seed 12       # the seventh of those again

| Option | What it does |
|-|-|
| `--seed N` | Makes puzzle number N, which is printed on both sheets. The same weights, number and `--easy` give the same mobile. Without it, a number is picked that's free in the folder. |
| `--easy` | Hangs just two loads from each arm, so that a student can share out the total from the top down, with no guessing. Otherwise an arm has two or three. Both sheets say so, as in "No. 12 (easy)". |
| `--hints N` | Reveals at least N weights. The mobile stays the same, so a class can share one key. Save each version in its own folder, since they share a number. |
| `--show W` | Reveals the weight W, on top of whatever would be revealed without it, and on every sheet of a set. Repeat it for more, as in `--show 6 --show 2`. The mobile, the key and the heading stay the same, so save each version in its own folder. |
| `--set N` | Makes a class set of 2 to 40 different puzzles, as two HTML files. |
| `--sheet N` | Makes sheet N of a set by itself, as two SVG files. It needs `--seed`, and can't go with `--set`. |
| `-o`, `--out FOLDER` | Saves there in place of puzzles/. |
| `--replace` | Replaces the two files that this run would save, whatever they hold. It needs `--seed`. |

Without `--replace`, no saved file is changed. A sheet that's already there, byte for byte, is left
alone, and a missing one is saved, so a lost puzzle or key can be made again beside its partner. If
either file holds anything else or can't be read, the run names it and saves nothing.

The program doesn't follow a symbolic link out of the folder that it saves in, so two folders can't
share a key by a link. Without `--replace`, it names such a link and saves nothing, even if the link
leads to the right sheet. A link within the folder is followed.

`--replace` replaces either file even if it's read-only, unreadable or a symbolic link. The link
itself is replaced, and what it leads to is left alone. It never replaces a folder: if one has either
name, the run names it and changes nothing. The old puzzle is removed first, so that it's never left
beside the new key. If something such as a full disk then stops the run, it says that the puzzle is
gone.

`--show` has to be one of the weights, and has to leave a pan empty once the hints are counted too.
If it would fill a puzzle, or any one sheet of a set, the run names that sheet, saves nothing and
exits with 2. Ask for fewer hints, or show fewer weights.

A puzzle sheet has all that it takes to make its key again: the weights, the number and whether it's
easy. To save the key beside a puzzle that reveals weights, give `--show` for each that's crossed
off. If it was made without `--show`, `--hints` with the number that are crossed off works too. Easy
sheets from before they were marked count as different, so remake those in another folder.

Five to twelve small weights suit a printed page. With fewer than about eight, different numbers
often give the same mobile, or its mirror image. The weights can add up to 1,000,000, and the most
that allows, 1 to 1,413, takes about a second. It exits with 2 for a mistake in the command line, and
with 1 if it can't save or refuses to.

More weights print smaller, and a run doesn't warn of it. This is about how large a puzzle's distances
print on upright Letter paper, over ten sets of 40 each:

| Weights | Usually | Usually with `--easy` | At the smallest |
|-|-|-|-|
| Ten, 1 to 10 | 9 points | 6.5 points | 6.3 points |
| Twelve, 1 to 12 | 7 points | 8 points | 5.4 points |
| Twenty, 1 to 20 | 4.7 points | 3.7 points | 3.4 points |

From about 40 weights, some may be revealed though you didn't ask, because the solver gives up on
ruling out other placements. That's rare up to 50, common at 60 and usual from 80. With `--easy` it
starts at about 110, and nearly always happens from 120. The key's "only placement that works" then
takes the revealed weights as given.

## Class sets

`--set 30 --seed 12` saves 12-set-puzzles.html and 12-set-keys.html. Open each in a browser and print
it, on Letter or A4, to get one sheet on each page. Wide mobiles come out larger in landscape. The
puzzles are headed "No. 12-1" and so on, and have a line for a name. The keys begin with a page to
mark from, which lists each sheet's weights as their pans hang from left to right, the higher pan
first in a tie. A row has a star, as in "12-22*", if it lists a pan before a higher one whose middle
is less than half a pan's width to its right. Those two may look in line, so mark that sheet from its
full key. A file of keys that was saved without its stars counts as different, and takes `--replace`.

No two sheets have the same groups of weights below their arms. With five or more weights, every
sheet has an arm with three hooks, unless it's `--easy`. Two weights allow one sheet, three allow 3,
four allow 15, and five to twenty allow 40. A set of 40 takes under a second with a few small
weights, and about 12 seconds with twenty very heavy ones.

A sheet depends only on the weights, the number, `--easy` and its place. So for a late student, or
one who needs `--hints` or `--show`, `--sheet 7 --seed 12` saves 12-7-puzzle.svg and 12-7-key.svg
just as they are in the set with the same options, whether or not that was saved. A set's two files
are a pair, and so are a sheet's. Each pair is saved by the rules above, whatever other files have
its number, and a larger set counts as different. Without `--seed`, a set gets a number that no set
or sheet of one has in the folder.

## How sure it is

The proofs are about the puzzle that the program works out, and about when it may change a file.
Reading your options, naming the files and drawing the sheets are only tested.

**Proved,** for every puzzle that gets made, alone or in a set:
- Only one placement uses each weight once, keeps the revealed weights and balances every arm.
- At least one pan is left empty.
- `--hints N` reveals exactly N weights, or more if the solver gave up on the mobile.
- `--show` adds the weights that it names and no others, each in its right pan. It changes no
  mobile, and not a byte of a key or of a set's file of keys.
- The code that draws a puzzle sheet is never given the answer. It gets just the number, whether
  it's easy, the weights from the lightest up, the empty mobile and the revealed weights.
- Without `--replace`, no file is removed or saved over. Nothing is saved unless each of the run's
  two files is missing, or already holds just what the run would save.
- With `--replace`, only those two files are removed or saved over, and a name is only saved to once
  it has been cleared or seen not to be a link. If such a run fails, the old puzzle may be gone with
  no new one in its place.

**Proved,** for every set that gets made:
- It has as many puzzles as you asked for, all with your weights, and no two group them alike.
- With `--easy`, no arm has three hooks. Without it, and with five or more weights, every sheet has
  one that does.
- A sheet has the same mobile and answer whatever the size of the set and the number of hints. With
  the same `--hints` and `--show` it reveals the same weights, and `--sheet` makes that very puzzle.

**Checked on every run.** It's proved that a puzzle that breaks one of these is never saved:
- There's one pan for each weight, and the answer uses each weight exactly once.
- Every arm balances exactly, counting everything below it.
- Every arm has two or three hooks, none at its pivot, and each load hangs below its arm.
- No two rods, strings or pans take up the same place. That they're drawn small enough not to touch
  is only tested.

**Only tested:**
- That a mobile is always found and passes those checks, that it branches, and that the solver
  doesn't give up on classroom puzzles.
- For a single puzzle, that `--hints` leaves the mobile and answer the same, and that `--easy` gives
  every arm two hooks.
- That enough different mobiles are always found for a set, that they're compact, and that a number
  gives the same puzzle as it did in earlier versions of the program.
- All that's drawn. test/read_sheets.py rebuilds about 100 mobiles from their saved SVG alone. It
  measures every shape, to see that nothing collides or leaves the page, that the arms are to one
  scale, and that pivots and dots are in place. It estimates text from Helvetica's widths.
- That the puzzle sheet shows the revealed weights and no stray writing, that the key shows the same
  mobile, and that its arithmetic is right. The same script checks these, and tries every placement
  where at most eight pans are empty.
- That the headings are right and keep clear of the title, and that what's printed on a puzzle makes
  its key again, byte for byte. That script checks these too.
- That a set's files show its sheets in order, that the page to mark from agrees with the keys and
  stars just the rows that it should, and that nothing is hidden around the puzzles. test/read_sets.py
  checks these on 20 sets, and puts each sheet through the checks above.
- That each sheet of a set prints on one page, as large as fits. test/print_sets.py measures that in
  Chromium's PDFs, and is skipped if there's no Chromium. No other browser has been tried.
- That the options are passed on, that each puzzle, sheet and set has file names of its own, that a
  missing sheet does get saved, and what a refusal says.
- That `--replace` gets past read-only files, unreadable files and links, and stops at a folder. That
  if it fails, it has changed nothing or says that the puzzle is gone. The tests fail each of its file
  operations in turn.
- That a link within the folder is followed, that one that leads out is refused in a line, and that
  replacing either leaves its target alone. test/follow_links.py tries about 500 links.
- That `--show` refuses anything but a weight, and that its refusals exit with 2 and save nothing.
- That two runs at once can't pick the same number, that just one saves if they're given the same,
  and that a crash, a failing disk or a second run never leaves a puzzle beside the wrong key.

## The code

In src/, `mobile` defines balance, and `puzzle` states the rules as claims. `builder` drafts mobiles
with `lever` and `layout`, `solver` looks for other placements, and `maker` picks the best draft.
`class_set` asks it for one sheet after another, each with a new `grouping`. `picture`, `working` and
`sheet` draw the pages, and `booklet` gathers a set's. `main` saves them, and asks `links` where a
link leads. test/ink.py measures an SVG for the tests, and has to be taught any new kind of shape.
