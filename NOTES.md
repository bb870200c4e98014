# Notes

## Open questions
None.

## Rules that must always hold
1. In every canon that I'm shown, each beat of the cycle is struck by exactly one voice. That goes
   for each rhythm that I'm offered too, with the entries shown.
2. Canons that are merely rotations of each other are listed once, however they were found.
3. Every canon that I'm shown has a voice entering on each beat that I named.
4. A grid has one row for each voice, which is my rhythm, starting at that voice's entry.
5. Each cyclotomic factor of my cycle is listed once, and in the right list.
6. If I'm told that my rhythm is impossible, or that no canon has my entries, that's true. A search
   that runs out of time never says so.
7. If I'm told that a list is complete, no canon that fits my `--enter` beats is missing from it, nor
   any offer at that distance. If `--max` tells me that there are more canons, there are, and they fit.
8. No rhythm that could be offered takes fewer changes than those shown, even if time runs out.
9. If my own voices collide, I'm told that no canon has these entries at once, with no search.
10. In a cycle of up to 1,024 beats, unless I set a shorter time limit, these take at most a second:
    - If my rhythm has a canon, I'm shown one that fits my voices, or told that none does. With more
      than one `--enter`, this only has to hold if the cycle's length is a power of two.
    - If a rhythm is ruled out by its strikes or its factors, any number of repeats of it is rejected.
11. The offers are settled within two seconds for any rhythm in up to 16 beats, and for up to eight
    strikes in up to 32, unless I set a shorter time limit.
12. A search that can't finish stops at my time limit, or soon after it, whatever my other options,
    and whichever beats I name.
13. If my output is lost, I'm told so, and the search stops.

## Other rules
- Beats may be given in any order. An empty rhythm is refused, and so is a beat that's given twice or
  is outside the cycle, which isn't wrapped.
- A rhythm that doesn't strike beat 0 keeps its opening rest, and an entry is where that rest begins.
- A rhythm that strikes every beat is a canon of one voice.
- A mirror image counts as another canon, unless it's also a rotation.
- Without `--enter`, a canon is shown in the rotation whose entries come earliest, so one voice always
  enters on beat 0.
- Canons come in an order that's the same on every run.
- The factors, each canon and the verdict are printed as they're found, even into a pipe or a file.
  The offers come together, at the end of their search.
- Once `--max` is met, the search goes on until it finds one more canon, finishes or runs out of
  time. In the last case it says that there may be more, and still exits with 0.
- If a rhythm that repeats fails condition T2, the explanation counts the strikes of its shortest
  pattern, and says how many times that's played.
- A cycle can have up to 2^48 beats. If the machine refuses the memory to search it, the command
  says so and gives no verdict.
- My voices are checked for a collision after the factors, and within the time limit. So with
  `--time-limit 0s`, time runs out first.
- `--nearest` is refused in a cycle of more than 1,024 beats even if the rhythm has a canon, and
  before anything is printed.
- If one of two tied offers is the start of the other, as 0 1 is of 0 1 2 3, the shorter comes first.
- The offers are settled once every rhythm at their distance has been tried, so `--max` doesn't
  shorten that search. If time runs out first, the last line blames time even if `--max` was met, and
  counts the offers that are listed. They needn't be the first of the full order.
- In a cycle of prime length, the line that says so is printed even if the time is up by then.
