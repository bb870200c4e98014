# Notes

## Open questions
None.

## Rules that must always hold
1. In every canon, each beat of the cycle is struck by exactly one voice.
2. Canons that are merely rotations of each other are listed once, however they were found.
3. A search that runs out of time never declares my rhythm impossible.
4. If I'm told that my rhythm is impossible, it has no canon.
5. If I'm told that the list is complete, no canon is missing from it.
6. A grid has one row for each voice, which is my rhythm, starting at that voice's entry.
7. Each cyclotomic factor of my cycle is listed once, and in the right list.
8. If `--max` tells me that there are more canons, there are.
9. A search that can't finish stops at my time limit, or soon after it.
10. If my output is lost, I'm told so, and the search stops.
11. In a cycle of up to 1,024 beats, if my rhythm has a canon, I'm shown one within a second, unless
    I set a shorter time limit.

## Other rules
- Beats may be given in any order. A beat that's given twice is refused, and so is an empty rhythm.
- A beat outside the cycle is refused, and not wrapped.
- A rhythm that doesn't strike beat 0 keeps its opening rest, and an entry is where that rest begins.
- A canon is shown in the rotation whose entries come earliest, so one voice always enters on beat 0.
- A mirror image counts as another canon, unless it's also a rotation.
- The factors and the canons are printed as they're found, even into a pipe or a file. Canons come
  in an order that's the same on every run.
- Once `--max` is met, the search goes on until it finds one more canon, finishes or runs out of
  time. In the last case it says that there may be more, and still exits with 0.
- A rhythm that strikes every beat is a canon of one voice.
- A cycle can have up to 2^48 beats. If the machine refuses the memory to search it, the command
  says so and gives no verdict.
