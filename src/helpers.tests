// What the tests of several modules share.
import ./clashes { Clashes }
import ./rhythm { Rhythm }

pub fn all_clashes(rhythm: Rhythm) -> Clashes {
  var clashes = Clashes(rhythm)
  while not clashes.is_complete() { clashes.step() }
  clashes
}
