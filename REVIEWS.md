# Reviews

## 2027-01-09, at d982945
One small bug, in saving. No wrong puzzle or key was found.

### Bug: `--replace` removes the puzzle and saves nothing, if the key is a link
README.md suggests a folder for each version, and that they share one key. So link to it:

    tmp/main 1 2 3 4 5 6 --seed 12 -o class
    tmp/main 1 2 3 4 5 6 --seed 12 --hints 2 -o help
    ln -sf ../class/12-key.svg help/12-key.svg
    tmp/main 1 2 3 4 5 6 --seed 12 --hints 3 -o help            # refuses, and suggests --replace
    tmp/main 1 2 3 4 5 6 --seed 12 --hints 3 -o help --replace

- **Right answer:** help/ holds the new puzzle and its key, and class/ is as it was. README.md says
  that `--replace` replaces the two files "whatever they hold", the refusal recommends it, and it
  does replace a link that has the puzzle's name. Refusing with nothing changed would be fair too.
- **What it did:** it removed help/12-puzzle.svg, saved nothing, and exited with 1, saying that access
  to help/12-key.svg is denied. It didn't say that the puzzle was gone. Running it again fails the
  same way. It also fails for a link within the folder, and for a set's file of keys. The link's
  target is never harmed.
- NOTES.md allows a failed run to leave a key with no puzzle, and the puzzle can be made again, so
  little is lost. But here nothing is wrong with the disk, and the program's own advice can't work.

### For the owner to decide
NOTES.md names both of these, so they aren't counted as bugs.
1. **The page to mark from can mislead when two pans are almost in line.** It says "If two pans are
   in line, the higher one comes first", but only counts an exact tie. With
   `17 23 101 250 999 64 --easy --set 30 --seed 12`, sheet 12-22 has the 999 above the 250, and just
   0.2 mm to its right on Letter paper. Its row begins 250, 999, so a right answer could be marked
   wrong. The full key is right. Such a pair was within 1 mm on 5 of 90 easy sheets with those weights,
   and on none of 1,080 sheets with six lists of smaller weights. Should a near tie count as a tie?
2. **`--show` with `--hints` can refuse most sets.** `1 2 3 4 5 6 --set 30 --hints 3 --show 1
   --show 2 --show 3` was refused for 30 of the numbers 1 to 40, because one sheet would be full.
   Without `--seed`, the same command works or fails by chance. The message is clear and nothing is
   saved. This is the open question in NOTES.md.

### What was tried
- About 1,450 random runs, of 2 to 1,300 weights and of full sets, with weights that were small,
  heavy, nearly equal or far apart. None panicked or hung. The slowest puzzle took 2 s, and the
  slowest set 14 s.
- 345 more puzzles and 128 sets, with random `--hints`, `--show` and `--easy`, read back from their
  files by the checks in test/. All kept the rules. Three sheets were looked at in Chromium, and ten
  single sheets each printed on one page.
- Keys for 80 to 150 weights, where the solver gives up: no swap of two weights also balanced. More
  hints kept the earlier ones, for 20 numbers. 60 runs saved the same bytes as before `--show`.
- Odd command lines: repeated options, `+2` and `03`, the largest number, 60,000 weights, and odd
  names for the folder.
- Saved files that were cut short, empty, too long, folders, pipes, hard links and symbolic links, and
  a linked folder. Twenty runs at once. A kill or a full disk at each step of saving, with and
  without `--replace`, never left a puzzle beside the wrong key, and a second run always mended it.
- Not tried: read-only files, since the review ran as root, and any browser but Chromium.

## 2027-01-09, at ee632d1
A second look, where the first didn't go. Two small bugs, both in saving, and both close to the one
above, which is still open. No wrong puzzle or key was found.

### Bug: `--replace` removes the puzzle and saves nothing, if the key is read-only
Run this as an ordinary user, since root ignores the files' modes:

    tmp/main 1 2 3 4 5 6 --seed 12 -o class
    chmod a-w class/*
    tmp/main 1 2 3 4 5 6 --seed 12 --hints 2 -o class            # refuses, and suggests --replace
    tmp/main 1 2 3 4 5 6 --seed 12 --hints 2 -o class --replace

- **Right answer:** both files are replaced, or neither is. README.md says that `--replace` replaces
  the two files, and it does if only the puzzle is read-only. Here the key doesn't even have to change.
- **What it did:** it removed the read-only puzzle, saved nothing, and exited with 1, saying only that
  access to class/12-key.svg is denied. Running it again fails the same way. A set loses its file of
  puzzles likewise. So does a puzzle whose key can't be read, or has a folder in its place.
- README.md warns that a failed `--replace` may leave no puzzle, and the first command makes it again.
  But the disk is sound, and a cure for links alone would leave this.

### Bug: a key that's linked from another folder "can't be read", though it's the right key

    tmp/main 1 2 3 4 5 6 --seed 12 -o class
    mkdir help && ln -s ../class/12-key.svg help/
    tmp/main 1 2 3 4 5 6 --seed 12 --hints 2 -o help

- **Right answer:** help/12-puzzle.svg is saved, and the key is left alone. It can be read, and holds
  byte for byte what the run would save. NOTES.md only counts a broken link as unreadable, and a link
  to a file in the same folder works.
- **What it did:** it saved nothing, and exited with 1. It said "can't read help/12-key.svg: access is
  denied", after a paragraph about package.stet and `Path.any_links` that's no use to a teacher. It
  suggested `--replace`, which is the first review's bug. Nothing is lost.

### For the owner to decide
**A set of twenty weights is allowed, but is hard to read on paper.** With the weights 1 to 20 and
`--set 40 --seed 0`, the distances on sheet 24 come to 3.4 points on upright Letter paper. Over eight
sets, the usual size was 4.7 points, or 3.7 with `--easy`. For 1 to 12 it was about 7, and 5.4 at worst.
README.md does recommend five to twelve weights, so this isn't counted as a bug. Should a run warn of it?

### What was tried
- Read-only and unreadable files and folders, as root without its power to override them. puzzles/ as
  a link, a folder that's swapped or a file that appears during a run, a lock that's held, and
  standard output that's full or closed. Without `--replace`, no file was ever changed.
- Disks that lack a feature, by making the system calls fail. It saves without hard links or the
  rename that won't replace. Without locks it saves nothing, and says that the disk doesn't support it.
- That a number keeps its puzzle: 150 random commands saved the same bytes as at 82474da, 6bcb534 and
  b9e8daa, apart from "(easy)". The release build agreed on those, and on three sets.
- Every choice of weights from 1 to 10 as a puzzle, and every choice of three to five as a full set.
  Also 672 puzzles of 14 to 35 weights, and 56 full sets of 16 or 20. None failed, or revealed a weight
  unasked, and the slowest took 6 s. In three sets, each further hint kept the earlier ones.
- Second placements. The first review's swaps couldn't have found one, since swapping two weights
  always tilts the lowest arm that holds both. So a separate solver rearranged the weights under every
  arm that has up to 20, on 100 keys of 12 to 100 weights. The program's solver had given up on half
  of those. It found none.
- About 16,000 labels, measured in Chromium with real fonts: none overlapped another, or left its tag,
  its row or the page. Eight single sheets each printed on one page, on Letter and on A4 either way up.
- Slips such as `--seed 12-7`, `1,000`, `--replace=false` and `-o --easy`. Each exits with 2.
- Not tried: any browser but Chromium, a real network or USB disk, and a Mac or Windows.
