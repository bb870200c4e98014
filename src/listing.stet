// Finds a rhythm's canons one at a time. Both the command's list and its offers take them from
// here, so they agree on which comes first.
part proofs/listing

import ./canon { fits, is_canon, rotating_keeps_a_canon }
import ./clashes { Clashes }
import ./entries { Catalog, hit, is_rotation }
import ./guide { Guide }
import ./rhythm { Rhythm, are_rising }
import ./search { Search }
import ./timer { Timer, stop_if_time_is_up }

pub type Listing { search: Search, pub readonly catalog: Catalog }
  claim @search.fixed == if @catalog.named.is_empty() { [0] } else { @catalog.named }
  // Each canon that has the fixed voices has been listed, or is still to be found.
  claim every target: List<u8> {
    if fits(@search.rhythm(), @search.fixed, target) {
      @search.is_ahead(target) or @catalog.covers(target)
    }
  }

pub spec fn Listing.rhythm(self) -> Rhythm { @search.rhythm() }

// Starts a list of the canons in which a voice enters on each named beat. `dividing` has the order
// of each factor of x^n - 1 that divides the rhythm.
pub fn Listing.new(rhythm: Rhythm, dividing: [Int], named: [Int]) -> Listing {
  proved require are_rising(rhythm.cycle, named)
  claim fails == (Timer.is_up() returned true)
  claim if succeeds {
    identical(result.rhythm(), rhythm)
      and result.catalog.named == named
      and result.catalog.listed.is_empty()
  }

  clashes = find_clashes(rhythm)

  // Any canon can be rotated to have a voice on beat 0.
  fixed: List<Int> = if named.is_empty() { [0] } else { copy named }
  search = Search(clashes, Guide(rhythm, dividing, fixed[0]), fixed)
  Listing { search, catalog: Catalog(named) }
}

fn find_clashes(rhythm: Rhythm) -> Clashes {
  claim fails == (Timer.is_up() returned true)
  claim if succeeds { identical(result.rhythm, rhythm) and result.is_complete() }

  var clashes = Clashes(rhythm)
  while not clashes.is_complete() {
    stop_if_time_is_up()
    clashes.step()
  }

  clashes
}

// Returns the next canon, in its earliest rotation that fits, or none if there are no more.
pub fn Listing.next_canon(edit self) -> List<u8>? {
  claim fails == (Timer.is_up() returned true)
  claim identical(@rhythm(), (old self).rhythm()) and @catalog.named == old @catalog.named
  claim if succeeds and result is some(next) {
    fits(@rhythm(), @catalog.named, next)
      and every earlier in old @catalog.listed { not is_rotation(earlier, next) }
      and @catalog.listed.keys() == (old @catalog.listed).keys() + [next]
  } else {
    identical(@catalog, old @catalog)
  }

  claim if succeeds and result is none {
    every target: List<u8> {
      if fits(@rhythm(), @catalog.named, target) { @catalog.covers(target) }
    }
  }

  loop {
    invariant identical(@rhythm(), (old self).rhythm()) and identical(@catalog, old @catalog)

    stop_if_time_is_up()
    match @search.step() {
      :searching => {}
      :finished => {
        if @catalog.named.is_empty() {
          proof starting_on_zero_is_enough(@search.rhythm(), @catalog)
        }

        return none
      }
      :found(found) => if @catalog.add(found) is some(added) {
        proof rotating_keeps_a_canon(@search.rhythm(), found, added)
        return added
      }
    }
  }
}
