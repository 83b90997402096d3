# Notes

## Rules that must always hold
1. Every weight that I give is used exactly once.
2. Every arm balances exactly, counting everything that hangs below it, at whole-number distances.
3. A student who finds a placement that works has found the one in the key.
4. No rod, string or pan runs into another, and every distance is drawn to the same scale.
5. The puzzle sheet gives away no weight but those that it reveals on purpose.
6. The key shows the same mobile as the puzzle, and its arithmetic is right.
7. Everything is on the page, and each pivot is marked where its arm balances.
8. At least one pan is left for the student to fill.
9. A file that I've saved is never changed or removed unless I give `--replace` and its number, even
   if the run crashes or the disk fails.
10. No run leaves a puzzle beside the wrong key.
11. What's printed on a puzzle sheet is enough to make its key again.
12. No two sheets of a set group the weights alike.
13. Every sheet of a set keeps every rule that a single puzzle does.
14. A number such as 12 or 12-7 goes on giving the puzzle that was printed, whatever the size of the
    set.
15. A weight that's shown is in the pan where the key has it.
16. `--show` changes no mobile and no key.
17. A `--replace` that reports a failure has either changed nothing or says that my puzzle is gone.
18. Replacing a link never changes the file that it leads to.
19. A row has a star just when it lists a pan before a higher one that's almost in line.

## Other rules
- A mobile with two placements is changed. The puzzle is the best-looking one that fits the page
  and is shown to have just one. If too few fit, more are built with longer arms.
- The solver's work is bounded, and from about 16 weights it may give up on a mobile. Once it has
  given up on eight (fewer above 375 weights, down to two), it takes the best-looking of those, and
  weights are revealed until it can finish. That may reveal more than the puzzle strictly needs.
- Both sheets are headed "No. 12 (easy)" whenever `--easy` is given, even for two or three weights,
  where it doesn't change the mobile. A mobile that happens to be easy without it isn't marked.
- Two weights make a single arm. Three or more always branch.
- No load hangs from a pivot itself. If one is too near to see its side, its tag has an arrow.
- A rod has a dot at each unit of length, unless the units are too small to tell apart.
- The key doesn't mark revealed weights, so that versions with and without hints can share it.
- Arms are lettered from the bottom up, so the key's working only uses totals from earlier lines.
- Two numbers may give the same puzzle, and so may sheets of two different sets.
- The order in which the weights are given makes no difference.
- `--hints` has to leave at least one pan empty.
- `--show` adds to whatever the sheet would reveal without it, and a weight counts once however it
  came to be revealed. Puzzles that reveal the same weights are the same file.
- `--show` has to be one of the weights, and has to leave a pan empty. Otherwise the run exits with 2
  and saves nothing. Whether a pan is left can depend on the number, even a random one, so it's only
  found out once the folder has been made, which may be left empty.
- A whole set is refused if `--show` would fill any one sheet. No hint is dropped to make room.
- `--sheet` with `--show` is only refused if that sheet would be full, whatever the others would be.
- The key is saved first, so a run that fails may leave a key with no puzzle. With `--replace`, the
  earlier puzzle is removed before that, and the key that's left may be the old one or the new. If the
  key was a link or a pipe, there may be none.
- A `--replace` that fails after any change says "The old puzzle is gone, if there was one", and exits
  with 1. So does one that saves both files, and then can't print their names.
- A key that's replaced keeps its permissions, except that one that I couldn't read or write becomes
  mine to read and write. A puzzle, or a file in place of a link, gets those of any new file.
- A pipe or a broken link with a sheet's name counts as a file that can't be read. A link to a folder
  counts as a link, so `--replace` replaces it.
- A link leads out of the folder if it leaves at any step, even to come back, as `../help/key` does
  from help/. One with a full path has to begin with the folder's real path, or the one that `-o` gave.
  If `-o` itself goes through a link, a full path can be misjudged where two folders have the same
  name. The run then still changes nothing, but its message is the wrong one.
- If one file of a pair is a link to the other, `--replace` replaces each of them in its own right.
- Runs that save in one folder take turns.
- A puzzle's key is the other file of its pair. So 12, 12-7 and the set 12 can share a folder though
  they have different weights, and `--replace` on one of them leaves the others alone.
- Each sheet of a set is the best-looking mobile found that isn't like an earlier sheet, so with few
  weights, the later sheets tend to have longer arms.
- Without `--easy`, a set of four weights may mix sheets that have a three-hook arm with sheets that
  don't. It still stops at 15.
- Two weights can't make a set, but `--sheet 1` works.
- A sheet that's made alone has the line for a name too.
- On the page to mark from, a row's number is the whole of it, as in "12-7". Pans only tie if they're
  exactly in line, and revealed weights are listed like the rest. A pan's width, for a star, is that
  of its dish. The line that explains the stars is the last of the page's heading.
- A printed sheet is scaled to fit inside a quarter-inch margin. It isn't turned, however wide it is.
