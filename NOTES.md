# Notes

## Open questions
- The spec doesn't say how many things hang from an arm. If it's always two, the total fixes every
  weight, and two placements could never work. So an arm has two or three hooks.
- The spec gives no sizes. The weights are whole numbers that add up to at most 1,000,000, which
  keeps every pull exact in 64 bits. That's the only limit.

## Rules that must always hold
1. Every weight that I give is used exactly once.
2. Every arm balances exactly, counting everything that hangs below it, at whole-number distances.
3. A student who finds a placement that works has found the one in the key.
4. No rod, string or pan runs into another, and every distance is drawn to the same scale.
5. The puzzle sheet gives away no weight but those that it reveals on purpose.
6. The key shows the same mobile as the puzzle, and its arithmetic is right.
