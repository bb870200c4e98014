# Reviews

## 2027-01-08, at b0827e3
No wrong answer, lost output or panic was seen. There's one bug of speed, and two gaps for the owner.

### What was tried
- About 11,700 drawn runs in up to 48 beats, with up to four `--enter` beats and various `--max`.
  The factors, canons, grids, last line and exit code all matched a separate brute force.
- `--nearest` on 1,285 impossible rhythms in up to 18 beats. The offers and their order matched too.
- The promises on time. 2,500 drawn rhythms in up to 1,024 beats, with one `--enter` or none, each had
  a first canon within 0.3 s. 4,000 with six to eight strikes in up to 32 had their offers in 0.04 s.
- 7,000 drawn runs with several `--enter` beats, in 32 to 512 beats. Eleven had no answer in a second.
- About 40 odd command lines, cycles of 1 and 2^48 beats, a full disk and a closed output.

### Bug: it takes minutes to rule out two voices of a four-strike rhythm
    interlock --cycle 128 --enter 0 --enter 59 0 1 64 65

- **The right answer** is "No canon has these entries: 0 59." with exit code 1, within seconds. The
  rhythm is two neighboring beats, repeated every half cycle. Such pairs only fill the cycle if they
  all start on even beats or all on odd ones. With 61 or 63 for 59, the program says so in 0.1 s.
- **What it did:** after ten seconds it said "Time ran out before a canon was found. There may be
  one", with exit code 3. With a longer limit the verdict took 125 s, and on a busy machine it hadn't
  come after 240 s. `--cycle 256 -t 5m -e 0 -e 85 0 1 128 129` has no canon for the same reason, and
  got no verdict in its five minutes.
- The ticket excuses a first canon from coming within a second, and README.md warns that the search
  can use up the time. But this is minutes, on a small input, for a player who's on stage. It's rare:
  5 of 3,000 drawn runs in 32 to 256 beats, with voices that don't collide, took over a second.

### For the owner to decide
1. **With two `--enter` beats, a canon that exists may not be found in minutes.** README.md names this
   gap. Is it acceptable on stage? It took over a second in 6 of 4,000 drawn runs, all in 512 beats.
   This one found nothing in five minutes, and exited with 3:

       interlock --cycle 512 -m 1 -t 5m -e 124 -e 158 22 54 219 251 278 310 475 507

   These entries fit: 6 8 22 30 36 52 58 66 82 86 94 96 100 112 116 122 124 130 134 140 158 160 176
   186 200 204 214 216 228 238 250 258 268 274 280 288 298 302 304 316 326 328 332 344 362 366 392 402
   406 408 420 426 430 436 444 450 454 466 478 480 490 496 500 508.
2. **An impossible rhythm can take minutes to be rejected once it's repeated.** Nothing promises a
   quick rejection, and README.md says only that it's tested in small cycles. Is that enough?
   `--cycle 72 0 4 17 21 40 53` is rejected at once. Played seven times over, in 504 beats, it took
   83 s, and 228 s on a busy machine. `--cycle 96 0 8 19 45 61 62`, played five times over in 480
   beats, took 15 s. So at the default limit it gets "There may be one", and `--nearest` offers nothing.

## 2027-01-08, again, at 475ab93
No wrong answer, lost output or panic was seen. There's one small bug, in the time limit of a very
long cycle, and two more gaps for the owner. The findings above weren't tried again.

### What was tried
- Canons after the first. 11,000 drawn rhythms in 48 to 1,024 beats each reached `--max 20` or the end
  of its list within a second. So did 32,500 runs with `--max 10`, on rhythms that were made by
  shaking up other canons' entries, and all the entries that those printed filled the cycle exactly.
  2,500 more, in up to 256 beats, reached `--max 1500` or the end within two seconds.
- About 4,000 drawn rhythms in cycles of up to millions of beats. The polynomial, both lists of factors
  and the numbers in each explanation matched a separate program, which uses roots of unity.
- 888 impossible rhythms of 30 strikes, in 60 to 900 beats, that division doesn't settle. Each was
  rejected within 0.01 s.
- `--nearest` on every rhythm in 16 beats, and on 1,920 with two to five strikes in 17 to 32. The
  slowest took 0.1 s. For 296 rhythms in 20 to 48 beats, the offers, their order and their count
  matched a separate brute force.
- About 50 odd command lines, a terminal, a slow non-blocking pipe, a limit on file size, and an
  output that's closed or read-only. Eight long runs were measured for memory, and the most was 587 MB.

### Bug: a late `--enter` in a very long cycle runs far past the time limit
    interlock --cycle 1018081 --enter 1000000 $(seq 0 1009 1018080) | tail -n 1

- **The right answer** is to stop at ten seconds or soon after, "whatever my other options" (rule 9 in
  NOTES.md). With `--enter 0`, the same rhythm lists 12 canons and stops after 10.3 s. Those canons,
  rotated, fit `--enter 1000000` too.
- **What it did:** it ran for 46 s, and listed one canon. With `--max 1` it took 44 to 53 s, against 4
  to 6 s with `--enter 0` or no `--enter`.
- README.md excuses the time that a huge grid takes to print, but this isn't that. With `--max 1`, the
  line "Canon 1" came after 49 s, and the whole grid took under two seconds more.
- Few players will meet it, since the cycle has a million beats and a grid is 1 GB. But README.md says
  that the limit is tested "with up to 50,000 strikes or a billion beats", and this is within both.

### For the owner to decide
1. **Reading in a pager cuts the list short.** README.md says that waiting counts against the limit.
   Should it? `--cycle 24 0 12` lists all its 172 canons in 0.002 s. But if the reader stays on the
   first page for over ten seconds, it ends "Time ran out after 129 canons", with exit code 3:

       interlock --cycle 24 0 12 | (sleep 12; tail -n 1)

2. **`--nearest` often offers nothing for four bars of sixteenths.** README.md promises nothing beyond
   32 beats. Is that enough? In 64 beats, 11 of 27 drawn rhythms with 5 to 21 strikes got no offer in
   ten seconds, and all of those had 13 strikes or more. The command says to try a longer limit, but
   both that were given three minutes still got none. This is one:

       interlock --cycle 64 --nearest -t 3m 0 3 5 8 13 16 24 25 29 39 41 52 61 63

   Each of 30 drawn rhythms in 48 beats got offers, as did son clave played two to four times over.
