// What the tests of several modules share.
import ./clashes { Clashes }
import ./guide { Guide }
import ./polynomial { Polynomial }
import ./primes { divisors }
import ./rhythm { Rhythm }
import ./search { Search }
import ./timer { Timer }

// In a cycle of 60, this rhythm has no canon, and only a full search shows it. It meets condition
// T1 and fails T2, but T2 can't be used, since its 30 strikes have three prime factors.
pub const left_to_the_search: List<Int> = [
  0, 1, 2, 3, 4, 5, 6, 7, 8, 9, 10, 11, 12, 13, 14, 17, 18, 19, 20, 21, 22, 23, 24, 25, 26, 27, 28,
  29, 30, 31,
]

// A timer that's up once it has been asked so many times.
pub data Countdown { looks_left: Int }

pub Countdown is Timer {
  fn is_up(edit self) -> Bool {
    @looks_left -= 1
    @looks_left < 0
  }
}

pub fn all_clashes(rhythm: Rhythm) -> Clashes {
  var clashes = Clashes(rhythm)
  while not clashes.is_complete() { clashes.step() }
  clashes
}

pub fn dividing_factors(cycle: Int, beats: [Int]) -> List<Int> {
  polynomial = Polynomial(beats)
  divisors(cycle).filter(order => polynomial.has_cyclotomic_factor(order))
}

pub fn new_search(cycle: Int, beats: [Int], fixed: [Int] = [0]) -> Search {
  rhythm = Rhythm(cycle, beats)
  Search(all_clashes(rhythm), Guide(rhythm, dividing_factors(cycle, beats), fixed[0]), fixed)
}
