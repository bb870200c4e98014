# interlock

This command is for a musician who wants several voices to play the same rhythm, staggered so that
they never collide and never leave a gap. The voices loop over a *cycle* of beats, and each has its
own *entry*, which is the beat on which it starts the rhythm. If every beat of the cycle is then
struck by exactly one voice, they make a *canon*.

You give a rhythm and the length of its cycle. The command prints each canon as a grid, or explains
why there is none.

## Finding canons
Build it with `stet release -o out/interlock`. Then give it the cycle's length and the beats that your
rhythm strikes, which count from 0.

    $ out/interlock --cycle 12 0 1 5
    Rhythm:      0 1 5 in a cycle of 12
    Polynomial:  1 + x + x^5
    Cyclotomic factors of x^12 - 1, apart from Φ1:
      that divide it:  Φ3
      that don't:      Φ2 Φ4 Φ6 Φ12

    Canon 1: enter on 0 3 6 9
          0         10
          012345678901
       0  xx...x......
       3  ...xx...x...
       6  ......xx...x
       9  ..x......xx.

    That's the only canon, apart from its rotations.

So four voices can play this rhythm, entering on beats 0, 3, 6 and 9. Each row is a voice, labeled
with its entry, and wraps around the end of the cycle. Moving all the entries by the same amount gives
a *rotation* of the canon, which isn't listed again.

You don't need the lines about the polynomial to play the canon. The command writes your rhythm as a
polynomial, and tests which of the cycle's cyclotomic factors, written Φ2, Φ3 and so on, divide it.
That rules out most impossible rhythms without a search.

    $ out/interlock --cycle 12 0 1 3 | tail -n 3
    No canon is possible in a cycle of 12.
    The rhythm's polynomial isn't divisible by Φ3, so the entries' has to be.
    That takes a multiple of 3 voices, but the cycle has room for exactly 4.

For something richer, `--cycle 72 0 8 16 18 26 34` has 36 canons. In six of them, known as Vuza
canons, neither the rhythm nor the entries repeat within the cycle. Some rhythms have millions of
canons, so `--max 5` stops after five.

## When some voices are already playing
Give `--enter BEAT`, or `-e BEAT`, once for each of them, in any order. Just the canons in which a
voice enters on every such beat are listed and counted, each with all of its voices. No voice has to
enter on beat 0 unless you name it, and if several rotations fit, you see the one whose entries come
earliest.

    $ out/interlock --cycle 16 --enter 7 --enter 2 0 6 10 12 | grep Canon
    Canon 1: enter on 2 7 10 15

A rhythm that's ruled out by its strikes or its factors gets its usual explanation. Otherwise, if no
canon fits, you're told so in one line.

    $ out/interlock --cycle 12 -e 0 -e 2 0 1 5 | tail -n 1
    No canon has these entries: 0 2.

An entry outside the cycle is refused, and so are one that's given twice and `--enter` with
`--nearest`.

## When a rhythm is impossible
With `--nearest`, or `-n`, you're also offered every rhythm that has a canon and takes the fewest
changes to reach from yours. One change is to drop a strike, add one, or move one to any other beat.
This works in cycles of up to 1,024 beats.

    $ out/interlock --cycle 8 --nearest 0 3 6 | tail -n 9
    Nearest rhythms with a canon, 1 change away:
      x..x..x.  yours
      xx.x..x.  0 1 3 6, enter on 0 4
      x..x.xx.  0 3 5 6, enter on 0 4
      x..x....  0 3, enter on 0 2 4 6
      ...x..x.  3 6, enter on 0 2 4 6
      x.....x.  0 6, enter on 0 1 4 5

    That's all 5 rhythms at that distance.

Each offer has the entries of the first canon that the command lists for it. Rotations count as
different rhythms. One strike or every beat is never offered, so a prime cycle has no offers.

Those whose number of strikes is closest to yours come first, then those with the least drift, and
then those with the lower beats. For each beat that just one of the two rhythms strikes, the drift
adds how far it is to the other's closest strike, either way round the cycle. `--max 3` shows the
first three.

## How long it takes
| What you wait for | How long | When that holds |
|-|-|-|
| The first canon of a rhythm that has one | A second | The cycle has up to 1,024 beats, and there's one `--enter` or none. |
| For such a rhythm, a canon that fits several `--enter` beats, or word that none does | A second | The cycle's length is a power of two, up to 1,024. |
| The rejection of a rhythm that its strikes or factors rule out, however often you repeat it | A second | The cycle has up to 1,024 beats. |
| Word that your own voices collide | No wait | They have fewer than tens of millions of strikes between them. |
| All the offers | Two seconds | The cycle has up to 16 beats, or up to 32 with at most eight strikes. |

Anything else, including the canons after the first, can use up the time limit. That's ten seconds
for the whole run, or what you give, as in `--time-limit 2m`. When time runs out you're told so, and
what was found by then is still listed.

The limit is by the clock, so waiting in a pager counts. Two things can run past it. A grid is never
cut short, and one grid of `--cycle 100000 0 1` is 5 GB. Offers are sorted and printed after the
limit, which takes about half a second for half a million. Memory has no limit of its own, and a long
list or a huge cycle can take gigabytes.

## Exit codes
| Code | Meaning |
|-|-|
| 0 | Every canon was listed, or as many as `--max` asked for. |
| 1 | No canon is possible, or none has your entries. It stays 1 if time then runs out on the offers. |
| 2 | The command line has a mistake. |
| 3 | Time ran out first, so there may be canons that weren't listed. |
| 101 | Output was lost, as on a full disk. |
| 102 | Memory ran out. |

## What's proved
The compiler proves these for every rhythm and cycle, unless the command crashes, as it does if memory
runs out. They say that an answer is right, and not that one comes. They cover what the command
decides, and only those parts of its output that "What's printed" names.

- **Canons.** In each canon that's listed, every beat is struck by exactly one voice, and a voice
  enters on each `--enter` beat. None is a rotation of another.
- **Verdicts.** If you're told that your rhythm has no canon, or that none has your entries, that's
  true. A search that runs out of time says neither. If your own voices collide, no search starts.
- **Offers.** They're looked for just when you ask and your rhythm is impossible. Each makes a canon
  with its entries, is listed once, and isn't a single strike or every beat. It takes the stated
  number of changes, and no rhythm that could be offered takes fewer, even if time runs out. A prime
  cycle is always said to have nothing to offer, and a cycle that has something never is.
- **The end of a list.** A list that's called complete has every canon that fits, in one of its
  rotations, or every offer at that distance. No list is longer than `--max`, and if you're told that
  there are more, there are. A list that time cut short is never called complete, and time is only
  blamed if it ran out.
- **Factors.** Each one apart from Φ1 is put in the right list, by the command's own test of division.
- **What's printed.** Every grid shows a canon that fits, with one row for each voice, in order of entry.
  The rows line up, and each has its entry and marks just the beats that its voice strikes. An offer's
  line marks just its strikes. The verdict comes last, apart from any offers, and begins "No canon is
  possible" or "No canon has" just when that's what was found. The line after the offers begins
  "That's" just when their list is complete. Each time the search checks the clock, all that's been
  printed has been sent out, even into a pipe.
- **Exit codes.** The code is 101 just when the system reports lost output, which stops the search.
  Otherwise it's 1 just when your rhythm or your entries were ruled out, and 3 just when time stopped
  the search for canons before `--max` was met.

## What's only tested
- **That an answer comes, and how soon.** The waits and the time limit above are tested on a fake
  clock or the real one, with drawn rhythms and chosen hard ones. In short cycles, brute force checks
  that the factors catch the impossible rhythms that they should. The quick first canon rests on
  published theorems, which src/guide.stet names, but no verdict depends on them.
- **Which answer you get, where several would be true.** That covers the rotation that's shown, the
  order of the offers, which of them `--max` keeps, their entries, and which verdict and explanation
  you're given. Most are compared with a slow model, for every rhythm in short cycles.
- **That the proofs' arithmetic is the everyday kind.** The test of division is compared with long
  division. The proof counts changes as the strikes that you'd lose or those that you'd gain,
  whichever are more, and that's compared with making the changes one at a time.
- **Reading what you type, and the rest of what's printed.** That includes the numbers after "enter
  on", the lists of factors, a grid's title and ruler, the counts, the rest of the wording, the other
  exit codes, and that a full disk is noticed.

## For a programmer
`stet prove --thorough` checks the proofs, and `stet test --thorough --scripts` runs the tests. NOTES.md
has the rules that must always hold, and the finer ones that this page leaves out.

| Where | What's there |
|-|-|
| src/main.stet, src/report.stet | The command line and the wording, with the claims on output and exit codes |
| src/solver.stet, src/nearest.stet | The verdict and the offers, with their claims. src/canon.stet defines a canon. |
| src/obstacles.stet | The reasons that rule a rhythm out without a search |
| src/listing.stet, src/search.stet | The search for canons |
| src/proofs, src/theory | Each module's lemmas, and the mathematics behind the rejections, none of which is assumed |
| src/command | Tests of the whole command, with a file for each topic. A module's own tests are beside it. |
| test | Scripts that try the built program on the real clock, with one for each promise |

Each file in src/theory uses only earlier ones in this order: arithmetic, primality, tiling,
cyclotomic, laps (repeats of a pattern), dilation (Tijdeman's theorem), prime_powers, t1, strands
(Sands's theorem) and t2. T1 and T2 are Coven and Meyerowitz's two conditions.
