# interlock

Finds the entry times at which copies of one rhythm strike every beat of a cycle exactly once. It
treats the rhythm as a polynomial, tests which cyclotomic factors divide it, and searches for entries
if those don't rule them out. It prints each canon as a grid, or explains the obstacle.

## Running it
Build it with `stet release -o out/interlock`. Give it the cycle's length and the struck beats, which
count from 0.

    $ out/interlock --cycle 12 0 1 5
    Rhythm:      0 1 5 in a cycle of 12
    Polynomial:  1 + x + x^5
    Cyclotomic factors of x^12 - 1, apart from Φ1:
      that divide it:  Φ3
      that don't:      Φ2 Φ4 Φ6 Φ12

    Canon 1: enter on 0 3 6 9
          0         10
          012345678901
       0  xx...x......
       3  ...xx...x...
       6  ......xx...x
       9  ..x......xx.

    That's the only canon, apart from its rotations.

Each row is a voice, labeled with its entry, and wraps around the end of the cycle.

    $ out/interlock --cycle 12 0 1 3 | tail -n 3
    No canon is possible in a cycle of 12.
    The rhythm's polynomial isn't divisible by Φ3, so the entries' has to be.
    That takes a multiple of 3 voices, but the cycle has room for exactly 4.

For something richer, `--cycle 72 0 8 16 18 26 34` has 36 canons. In six of them, known as Vuza
canons, neither the rhythm nor the entries repeat within the cycle.

Some rhythms have millions of canons, so `--max 5` stops after five. The search stops after ten
seconds, or as `--time-limit 2m` says.

| Exit code | Meaning |
|-|-|
| 0 | Every canon was listed, or as many as `--max` asked for |
| 1 | No canon is possible in this cycle |
| 2 | The command line has a mistake |
| 3 | Time ran out, so there may be canons that weren't listed |

## What's proved
- In every canon that's listed, each beat of the cycle is struck by exactly one voice.
- No canon in the list is a rotation of another.
- Once the timer says that time is up, the verdict is that time ran out, and never "impossible".
- If the search finishes, every canon has been listed in one of its rotations. So if it finishes with
  none, there are none.
- The row that's drawn for a voice marks just the beats that it strikes.

The claims are on `solve` in src/solver.stet and `voice_row` in src/report.stet, and src/canon.stet
defines a canon.

## What's only tested
- That a rhythm which is rejected before the search really has no canon. Those rejections rest on
  counting the strikes, and on Coven and Meyerowitz's conditions T1 and T2. They're compared with a
  brute-force search for every rhythm in cycles of up to 14 beats, and for six strikes in 24, and
  tried on rhythms that do have canons in cycles of up to 180.
- Which cyclotomic factors divide a rhythm. That's compared with schoolbook long division.
- That the search finishes if it's given the time, and that there are more canons when `--max` says so.
- Reading the command line and the clock, putting the rows together into a grid, the wording of each
  verdict, and the exit codes.
