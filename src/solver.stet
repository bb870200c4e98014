// Takes a rhythm through the division and the search, and reaches a verdict.
import ./entries { Catalog }
import ./obstacles { Obstacle, find_obstacle }
import ./polynomial { Polynomial }
import ./primes { divisors }
import ./rhythm { Rhythm }
import ./search { Search }

pub port Timer {
  is_up() -> Bool
}

// Receives results as they're found, since a rhythm can have millions of canons.
pub port Findings {
  factors(dividing: [Int], others: [Int])
  canon(number: Int, entries: [u8])
}

pub type CanonLimit = Int where it >= 1

pub type Verdict =
  | obstructed(Obstacle)    // Division rules out any canon.
  | nothing_fits            // The search finished, and found no canon.
  | all_listed(count: Int)  // The search finished, and found some.
  | enough(count: Int)      // As many were listed as were asked for, and there's another.
  | out_of_time(count: Int)

pub fn solve(rhythm: Rhythm, max_canons: CanonLimit?) -> Verdict {
  polynomial = Polynomial(rhythm.beats)
  var dividing = List<Int>(), others = List<Int>()

  // Φ1 is left out, as it divides no rhythm.
  for order in divisors(rhythm.cycle)[1..] {
    if Timer.is_up() { return :out_of_time(0) }
    if polynomial.has_cyclotomic_factor(order) { dividing.push(order) } else { others.push(order) }
  }

  Findings.factors(dividing, others)
  if find_obstacle(rhythm, dividing) is some(obstacle) { return :obstructed(obstacle) }
  list_canons(rhythm, max_canons)
}

fn list_canons(rhythm: Rhythm, max_canons: CanonLimit?) -> Verdict {
  var search = Search(rhythm), catalog = Catalog(), count = 0
  while not Timer.is_up() {
    match search.step() {
      :searching => {}
      :finished => return if count == 0 { :nothing_fits } else { :all_listed(count) }
      :found(canon) => if catalog.add(canon) is some(added) {
        if max_canons == count { return :enough(count) }
        count += 1
        Findings.canon(count, added)
      }
    }
  }

  :out_of_time(count)
}
