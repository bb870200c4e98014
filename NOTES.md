# Notes

## Open questions
- Does she count beats from 0 or from 1? They count from 0 here, so that a beat is its own exponent
  in the polynomial.
- May a rhythm be longer than its cycle? Here a beat outside the cycle is refused, and not wrapped,
  since it's more likely to be a slip.
- How long may a search take? Ten seconds, unless she gives another limit.

## Rules that must always hold
1. In every canon, each beat of the cycle is struck by exactly one voice.
2. Canons that are merely rotations of each other are listed once.
3. A search that runs out of time never declares my rhythm impossible.
4. If I'm told that my rhythm is impossible, it has no canon.
5. If I'm told that the list is complete, no canon is missing from it.
6. Every row of a grid is my rhythm, starting at that voice's entry.
