# Notes

## Rules that must always hold
1. Every weight that I give is used exactly once.
2. Every arm balances exactly, counting everything that hangs below it, at whole-number distances.
3. A student who finds a placement that works has found the one in the key.
4. No rod, string or pan runs into another, and every distance is drawn to the same scale.
5. Everything is on the page, and each pivot is marked where its arm balances.
6. The key shows the same mobile as the puzzle, and its arithmetic is right.
7. The puzzle sheet gives away no weight but those that it reveals on purpose, and leaves at least one
   pan for the student to fill.
8. A weight that's shown is in the pan where the key has it, and showing it changes no mobile or key.
9. What's printed on a puzzle sheet is enough to make its key again. A number such as 12 or 12-7 goes
   on giving the puzzle that was printed, whatever the size of the set.
10. Every sheet of a set keeps every rule that a single puzzle does, and no two group the weights alike.
11. A row has a star just when it lists a pan before a higher one that's almost in line.
12. A file that I've saved is never changed or removed unless I give `--replace` and its number, even
    if the run crashes or the disk fails. Replacing a link never changes the file that it leads to.
13. No run leaves a puzzle beside the wrong key. One that fails may leave a key with no puzzle: the
    old key or the new, or none if the old one was a link or a pipe.
14. A `--replace` that reports a failure has either changed nothing, or says "The old puzzle is gone,
    if there was one" and exits with 1. That includes one that saves, and then can't print the names.

## Other rules
Mobiles
- The puzzle is the best-looking mobile that fits the page and is shown to have just one placement.
  If too few fit, more are built with longer arms.
- From about 16 weights the solver may give up on a mobile. Once it has given up on eight (fewer above
  375 weights, down to two), it takes the best-looking of those, and weights are revealed until it can
  finish. That may reveal more than the puzzle strictly needs.
- Two weights make a single arm. Three or more always branch.
- The order in which the weights are given makes no difference.
- A weight counts once however it came to be revealed, and puzzles that reveal the same weights are
  the same file.

Sets
- Each sheet is the best-looking mobile found that isn't like an earlier sheet, so with few weights,
  the later sheets tend to have longer arms. Sheets of two different sets may be the same.
- Without `--easy`, a set of four weights may mix sheets that have a three-hook arm with sheets that
  don't.
- Two weights can't make a set, but `--sheet 1` works.
- `--sheet` with `--show` is only refused if that sheet would be full, whatever the others would be.

Pages
- If a hook is too near its pivot to see its side, its tag has an arrow.
- A rod has a dot at each unit of length, unless the units are too small to tell apart.
- Arms are lettered from the bottom up, so the key's working only uses totals from earlier lines.
- On the page to mark from, pans only tie if they're exactly in line, and revealed weights are listed
  like the rest. A pan's width, for a star, is that of its dish. The line that explains the stars is
  the last of the page's heading.
- A printed sheet is scaled to fit inside a quarter-inch margin. It isn't turned, however wide it is.

Saving
- Runs that save in one folder take turns.
- A run that's refused because `--show` would fill a sheet has made its folder by then, and may leave
  it empty. Whether a pan is left can depend on the number, even a random one.
- A key that's replaced keeps its permissions, except that one that I couldn't read or write becomes
  mine to read and write. A puzzle, or a file in place of a link, gets those of any new file.
- A pipe or a broken link with a sheet's name counts as a file that can't be read. A link to a folder
  counts as a link. If one file of a pair is a link to the other, each is replaced in its own right.
- A link leads out of the folder if it leaves at any step, even to come back, as `../help/key` does
  from help/. One with a full path has to begin with the folder's real path, or the one that `-o` gave.
- That last check has a limit, since the program may not ask for its working folder and has to guess.
  If `-o` itself goes through a link, a full path can be misjudged where two folders have the same
  name. The run then still changes nothing, but its message is the wrong one.
