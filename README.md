# interlock

Finds the entry times at which copies of one rhythm strike every beat of a cycle exactly once. It
treats the rhythm as a polynomial, tests which cyclotomic factors divide it, and searches for entries
if those don't rule them out. It prints each canon as a grid, or explains the obstacle.

## Running it
Build it with `stet release -o out/interlock`. Give it the cycle's length and the struck beats, which
count from 0.

    $ out/interlock --cycle 12 0 1 5
    Rhythm:      0 1 5 in a cycle of 12
    Polynomial:  1 + x + x^5
    Cyclotomic factors of x^12 - 1, apart from Φ1:
      that divide it:  Φ3
      that don't:      Φ2 Φ4 Φ6 Φ12

    Canon 1: enter on 0 3 6 9
          0         10
          012345678901
       0  xx...x......
       3  ...xx...x...
       6  ......xx...x
       9  ..x......xx.

    That's the only canon, apart from its rotations.

Each row is a voice, labeled with its entry, and wraps around the end of the cycle.

    $ out/interlock --cycle 12 0 1 3 | tail -n 3
    No canon is possible in a cycle of 12.
    The rhythm's polynomial isn't divisible by Φ3, so the entries' has to be.
    That takes a multiple of 3 voices, but the cycle has room for exactly 4.

A rhythm that's ruled out by its strikes or its factors stays so however often you repeat it, and in
up to 1,024 beats you're told within a second.

For something richer, `--cycle 72 0 8 16 18 26 34` has 36 canons. In six of them, known as Vuza
canons, neither the rhythm nor the entries repeat within the cycle.

In a cycle of up to 1,024 beats, a rhythm that has a canon gets its first within a second, since the
search starts with entries that it works out from the factors. There's no such promise for later
canons, or for a first one in a longer cycle. With more than one `--enter`, it only holds if the
cycle's length is a power of two.

Some rhythms have millions of canons, so `--max 5` stops after five. The search stops after ten
seconds, or as `--time-limit 2m` says.

That's time by the clock, so waiting in a pager counts, and a grid is never cut short, so a huge one
can run far past the limit: one grid of `--cycle 100000 0 1` is 5 GB. Memory has no limit of its own,
and a long list or a huge cycle can take gigabytes.

| Exit code | Meaning |
|-|-|
| 0 | Every canon was listed, or as many as `--max` asked for |
| 1 | No canon is possible in this cycle, or none has the entries that you named |
| 2 | The command line has a mistake |
| 3 | Time ran out first, so there may be canons that weren't listed |
| 101 | Output was lost, as on a full disk |
| 102 | Memory ran out |

## When some voices are already playing
Give `--enter BEAT`, or `-e BEAT`, once for each of them, in any order. Just the canons in which a
voice enters on every such beat are listed, each with all of its voices, yours included.

    $ out/interlock --cycle 16 --enter 7 --enter 2 0 6 10 12
    Rhythm:      0 6 10 12 in a cycle of 16
    Polynomial:  1 + x^6 + x^10 + x^12
    Must enter:  2 7
    Cyclotomic factors of x^16 - 1, apart from Φ1:
      that divide it:  Φ4 Φ8
      that don't:      Φ2 Φ16

    Canon 1: enter on 2 7 10 15
          0         10
          0123456789012345
       2  ..x.....x...x.x.
       7  .x.x...x.....x..
      10  x...x.x...x.....
      15  .....x...x.x...x

    That's the only canon, apart from its rotations.

No voice has to enter on beat 0 unless you name it. If several rotations of a canon fit, it's listed
once, in the one whose entries come earliest. `--max` and the last line count only the canons that
fit.

If the cycle's length is a power of two, up to 1,024, you get a first canon or the verdict within a
second, however many voices you name. In other cycles, more than one `--enter` can use up the time.

A rhythm that's ruled out by its strikes or its factors gets its usual verdict. Otherwise, if no canon
fits, the exit code is 1 and the verdict is one line.

    $ out/interlock --cycle 12 -e 0 -e 2 0 1 5 | tail -n 1
    No canon has these entries: 0 2.

If your own voices collide, that comes at once, with no search. The check goes through each of their
strikes, so it only takes seconds, or uses up the time, if they have tens of millions between them.

An entry outside the cycle is refused, and so are one that's given twice and `--enter` with
`--nearest`.

## When a rhythm is impossible
With `--nearest`, or `-n`, the verdict is followed by every rhythm that has a canon and takes the
fewest changes to reach from yours. One change is to drop a strike, add one, or move one to any other
beat. It works in cycles of up to 1,024 beats, and the exit code stays 1, even if time then runs out.

    $ out/interlock --cycle 8 --nearest 0 3 6 | tail -n 9
    Nearest rhythms with a canon, 1 change away:
      x..x..x.  yours
      xx.x..x.  0 1 3 6, enter on 0 4
      x..x.xx.  0 3 5 6, enter on 0 4
      x..x....  0 3, enter on 0 2 4 6
      ...x..x.  3 6, enter on 0 2 4 6
      x.....x.  0 6, enter on 0 1 4 5

    That's all 5 rhythms at that distance.

Each offer has the entries of the first canon that the command lists for it. Rotations count as
different rhythms. One strike or every beat is never offered, so a prime cycle has no offers.

Those whose number of strikes is closest to yours come first, then those with the least drift, and
then those with the lower beats. For each beat that just one of the two rhythms strikes, the drift
adds how far it is to the other's closest strike, either way round the cycle. `--max 3` shows the
first three.

The offers are settled within two seconds for any rhythm in up to 16 beats, and for up to eight
strikes in up to 32. There's no such promise beyond that, where a rhythm that's several changes from
a canon can use up the time. One time limit covers the whole run. If it runs out, the offers that
were found are still listed, and none takes more changes than it has to. Sorting and printing them
comes after the limit, and takes about half a second for half a million.

## What's proved
These hold for every rhythm and cycle, unless the command crashes, as it does if memory runs out. They
share three gaps, where there are only tests:
- **Getting an answer.** It's proved that an answer is right, but not that one comes. A run may end
  with "Time ran out", and nothing is proved about how long it takes or how soon it stops.
- **Reading what you type.** The proofs start from the beats, cycle and options as they were read.
- **Putting the answer in words.** The proofs cover what the command decides, and just the parts of
  the output that "What's printed" names below. The rest is only tested: the numbers after "enter on",
  the lists of factors, the counts, and closing lines such as "That's all 36 canons".

### Canons
- In every canon that's listed, each beat of the cycle is struck by exactly one voice.
- Every canon that's listed has a voice entering on each `--enter` beat.
- No canon in the list is a rotation of another.
- If the list is called complete, every canon that fits your `--enter` beats is in it, in one of its
  rotations. Other rotations may fit too, and aren't shown.
- No more are listed than `--max` allows. If you're told that there are more, another one fits.

### Verdicts
- If your rhythm is declared impossible, it has no canon.
- If you're told that no canon has your entries, none does.
- A search that's stopped by the time limit never gives either verdict, or calls its list complete.
- If your own voices collide, no search starts. That you're then told so is only tested.
- Each cyclotomic factor of the cycle, apart from Φ1, is put in the right list, and nothing else is in
  either. "Right" is by the command's own test of division. That this agrees with long division is
  only tested, but no verdict's proof depends on it.

### Offers from `--nearest`
- Offers are looked for if you ask for them and your rhythm is impossible, and at no other time.
- With its entries, each offer strikes every beat exactly once.
- No offer is listed twice, and none is a single strike or every beat.
- Each offer takes the stated number of changes, and no rhythm that could be offered takes fewer, even
  if time runs out. The proof counts the strikes that you'd lose or those that you'd gain, whichever
  are more. That this is the fewest drops, adds and moves is only tested.
- If the list is called complete, no rhythm at that distance is missing.
- No more are listed than `--max` allows. If you're told that there are more, there are.
- You're told that time ran out if it cut the search for offers short, and at no other time.
- A cycle of prime length is always said to have nothing to offer. That's never said of a cycle that
  has something.

### What's printed
- Every grid shows a canon of your rhythm, with a voice entering on each `--enter` beat.
- Below its title and ruler, a grid has one row for each voice, in order of entry, and nothing else.
  The rows line up. Each is labeled with its entry, and marks just the beats that its voice strikes.
- The verdict comes last, apart from any offers. It begins "No canon is possible" if the rhythm was
  found impossible, and "No canon has" if your entries were ruled out. No other verdict begins so.
- Each offer that's listed has a line whose pattern marks just its strikes. The line after the offers
  begins "That's" if their list is complete, and not otherwise.
- Each time the search checks the clock, all that's been printed has been sent out, even into a pipe.

### Exit codes
- If the system reports that output was lost, the search stops and the code is 101. Nothing else gives
  that code.
- Otherwise, the code is 1 exactly when the rhythm is declared impossible or your entries are ruled
  out. It's 3 exactly when time stops the search for canons before `--max` is met.

### Where the proofs are
src/canon.stet defines a canon. The claims are in src/solver.stet for canons and verdicts, in
src/nearest.stet for offers, and in src/main.stet and src/report.stet for output and exit codes.

The search starts from a guess at the entries, which it works out from the factors. src/search.stet
proves that if the guess is a canon that fits your `--enter` beats, the search tries no other entries
until it has found that canon. That the guess is a good one is only tested.

With several `--enter` beats in a power of two up to 1,024, the search also keeps voices from entering
an odd multiple of a colliding distance apart. src/clashes.stet proves that this loses no canon. That
it leaves no dead ends is only tested.

src/theory has the mathematics behind the rejections, none of which is assumed or built into the
command. Each of its files uses only earlier ones in this order: arithmetic, primality, tiling,
cyclotomic, laps (repeats of a pattern), dilation (Tijdeman's theorem), prime_powers, t1, strands
(Sands's theorem) and t2. T1 and T2 are Coven and Meyerowitz's two conditions.

## What's only tested
- That the factors agree with schoolbook long division, and are printed once each, in rising order.
- That the search finishes if it's given the time, and that division catches the impossible rhythms
  that it should. The second is compared with brute force for every rhythm in cycles of up to 14
  beats, and for six strikes in 24.
- That division rules out a rhythm's repeats if it rules out the rhythm. That's tried for every rhythm
  in up to 12 beats, played up to seven times, and for drawn ones with any repeats in up to 1,024.
  That it takes under a second is tested on the real clock.
- That a first canon comes within a second, in up to 1,024 beats. That's tested by counting steps, on
  drawn rhythms in every such cycle, and on the real clock, with 1 to 1,024 strikes. Both are tried
  with one `--enter` and with none. That the entries from the factors are a canon whenever there is
  one rests on published theorems, which src/guide.stet names. They aren't proved here, and no
  verdict depends on them.
- That several `--enter` beats get a first canon or the verdict within a second, in a power of two up
  to 1,024. That's tested by counting steps, on drawn rhythms and voices in every such cycle, and on
  the real clock, with 2 to 1,024 voices.
- That a search stops at its time limit, which is ten seconds by default. That's tested exactly on a
  fake clock, and to within three seconds on the real one, with up to 50,000 strikes or a billion
  beats. With `--enter` beats early or late in up to a million, it's tested to within five.
- That a canon with named entries is shown in its earliest rotation that fits, and that a verdict from
  the strikes or the factors comes before one on the entries. Both are tried for every rhythm and all
  entries in cycles of up to 8 beats. That a collision is reported at once is tested on the real clock.
- That the offers are in order, that `--max` keeps the first of them, and that their count of changes
  is the fewest drops, adds and moves. They're compared with a model that makes those changes one at a
  time, for every rhythm in cycles of up to 10 beats, and for drawn ones in up to 16.
- That an offer's entries are those that are listed first for it, and that its beats and entries are
  printed as the right numbers.
- That the offers are settled within two seconds, and that their search stops at the time limit.
  The first is tested on the real clock, with the rhythm that leaves the most others to try.
- That the factors and canons that are found are the ones that are printed. They're compared with a
  plain model's, for every rhythm in cycles of up to 8 beats, and for some in cycles of up to 105.
- That the numbers in an obstacle's explanation bear it out.
- That a full disk is noticed, whichever line it fills at.
- A grid's title and ruler, in cycles of up to 1,001 beats.
- Reading the command line, the rest of the wording, and the other exit codes.
