// What the tests of several modules share.
import ./clashes { Clashes }
import ./guide { Guide }
import ./polynomial { Polynomial }
import ./primes { divisors }
import ./rhythm { Rhythm }
import ./search { Search }
import ./timer { Timer }

// A timer that's up once it has been asked so many times.
pub data Countdown { looks_left: Int }

pub Countdown is Timer {
  fn is_up(edit self) -> Bool {
    @looks_left -= 1
    @looks_left < 0
  }
}

pub fn all_clashes(rhythm: Rhythm) -> Clashes {
  var clashes = Clashes(rhythm)
  while not clashes.is_complete() { clashes.step() }
  clashes
}

pub fn factors_of(cycle: Int, beats: [Int]) -> List<Int> {
  polynomial = Polynomial(beats)
  divisors(cycle).filter(order => polynomial.has_cyclotomic_factor(order))
}

pub fn new_search(cycle: Int, beats: [Int], fixed: [Int] = [0]) -> Search {
  rhythm = Rhythm(cycle, beats)
  Search(all_clashes(rhythm), Guide(rhythm, factors_of(cycle, beats), fixed[0]), fixed)
}
