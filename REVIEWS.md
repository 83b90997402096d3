# Reviews

## 2027-01-09, at d982945
One small bug, in saving. No wrong puzzle or key was found.

### Bug: `--replace` removes the puzzle and saves nothing, if the key is a link
README.md suggests a folder for each version, and that they share one key. So link to it:

    tmp/main 1 2 3 4 5 6 --seed 12 -o class
    tmp/main 1 2 3 4 5 6 --seed 12 --hints 2 -o help
    ln -sf ../class/12-key.svg help/12-key.svg
    tmp/main 1 2 3 4 5 6 --seed 12 --hints 3 -o help            # refuses, and suggests --replace
    tmp/main 1 2 3 4 5 6 --seed 12 --hints 3 -o help --replace

- **Right answer:** help/ holds the new puzzle and its key, and class/ is as it was. README.md says
  that `--replace` replaces the two files "whatever they hold", the refusal recommends it, and it
  does replace a link that has the puzzle's name. Refusing with nothing changed would be fair too.
- **What it did:** it removed help/12-puzzle.svg, saved nothing, and exited with 1, saying that access
  to help/12-key.svg is denied. It didn't say that the puzzle was gone. Running it again fails the
  same way. It also fails for a link within the folder, and for a set's file of keys. The link's
  target is never harmed.
- NOTES.md allows a failed run to leave a key with no puzzle, and the puzzle can be made again, so
  little is lost. But here nothing is wrong with the disk, and the program's own advice can't work.

### For the owner to decide
NOTES.md names both of these, so they aren't counted as bugs.
1. **The page to mark from can mislead when two pans are almost in line.** It says "If two pans are
   in line, the higher one comes first", but only counts an exact tie. With
   `17 23 101 250 999 64 --easy --set 30 --seed 12`, sheet 12-22 has the 999 above the 250, and just
   0.2 mm to its right on Letter paper. Its row begins 250, 999, so a right answer could be marked
   wrong. The full key is right. Such a pair was within 1 mm on 5 of 90 easy sheets with those weights,
   and on none of 1,080 sheets with six lists of smaller weights. Should a near tie count as a tie?
2. **`--show` with `--hints` can refuse most sets.** `1 2 3 4 5 6 --set 30 --hints 3 --show 1
   --show 2 --show 3` was refused for 30 of the numbers 1 to 40, because one sheet would be full.
   Without `--seed`, the same command works or fails by chance. The message is clear and nothing is
   saved. This is the open question in NOTES.md.

### What was tried
- About 1,450 random runs, of 2 to 1,300 weights and of full sets, with weights that were small,
  heavy, nearly equal or far apart. None panicked or hung. The slowest puzzle took 2 s, and the
  slowest set 14 s.
- 345 more puzzles and 128 sets, with random `--hints`, `--show` and `--easy`, read back from their
  files by the checks in test/. All kept the rules. Three sheets were looked at in Chromium, and ten
  single sheets each printed on one page.
- Keys for 80 to 150 weights, where the solver gives up: no swap of two weights also balanced. More
  hints kept the earlier ones, for 20 numbers. 60 runs saved the same bytes as before `--show`.
- Odd command lines: repeated options, `+2` and `03`, the largest number, 60,000 weights, and odd
  names for the folder.
- Saved files that were cut short, empty, too long, folders, pipes, hard links and symbolic links, and
  a linked folder. Twenty runs at once. A kill or a full disk at each step of saving, with and
  without `--replace`, never left a puzzle beside the wrong key, and a second run always mended it.
- Not tried: read-only files, since the review ran as root, and any browser but Chromium.
