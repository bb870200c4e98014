// When the voices enter, and which choices of entries are rotations of each other.
//
// An entry is the beat on which a voice enters, and `entries` is always a list of those beats. But
// a canon is mostly kept as `marks`, which has a mark for each beat of the cycle. The marks
// "x.x....." stand for the entries 0 and 2, in a cycle of eight.
part proofs/entries

pub const hit: u8 = 'x'
pub const rest: u8 = '.'

pub spec fn rotated(marks: [u8], shift: Int) -> [u8] {
  if 0 <= shift <= marks.size { marks[shift..] + marks[..shift] } else { marks }
}

pub spec fn is_rotation(original: [u8], other: [u8]) -> Bool {
  any shift in 0..original.size { other == rotated(original, shift) }
}

// Says whether a voice enters on each of these beats.
pub spec fn has_entries(marks: [u8], beats: [Int]) -> Bool {
  every beat in beats { marks.get(beat) == hit }
}

// Returns the beats on which a voice enters.
pub fn entry_beats(marks: [u8]) -> List<Int> {
  claim result == range_list(0, marks.size).filter(beat => marks[beat] == hit)

  var beats = List<Int>()
  for beat, mark in marks {
    if mark == hit { beats.push(beat) }
  }

  beats
}

// Of the rotations that have the named entries, returns the one in which the voices enter earliest,
// which stands for all the others. That's the greatest, since a hit sorts after a rest.
pub fn earliest_rotation(marks: [u8], named: [Int] = []) -> List<u8> {
  require marks.size > 0
  proved require has_entries(marks, named)
  claim is_rotation(marks, result) and has_entries(result, named)
  claim has_no_earlier_rotation(marks, named, result)

  size = marks.size
  twice = marks + marks
  other_named = named[min(1, named.size)..]
  var best = 0
  for shift in 1..size {
    turned = twice[shift..shift + size]

    // The clock isn't watched here, so the three tests are ordered for speed. The first takes one
    // step, and only passes if this shift brings some voice onto the first named beat. So the
    // others, which can each take the length of the cycle, run at most once for each voice. The
    // last is slow if many beats are named, and few rotations get that far.
    if named.first() is some(beat) and turned[beat] != hit { continue }
    if twice[best..best + size] < turned and other_named.all(beat => turned[beat] == hit) {
      best = shift
    }
  }

  copy twice[best..best + size]
}

// Says whether no rotation of the marks both has the named entries and comes earlier than `best`.
pub spec fn has_no_earlier_rotation(marks: [u8], named: [Int], best: [u8]) -> Bool {
  every shift in 0..marks.size {
    if has_entries(rotated(marks, shift), named) { not best.less(rotated(marks, shift)) }
  }
}

spec fn is_earliest(marks: [u8], named: [Int]) -> Bool {
  has_entries(marks, named) and has_no_earlier_rotation(marks, named, marks)
}

// The canons that have been listed so far, each in a rotation that has the named entries.
pub type Catalog { pub readonly named: List<Int>, pub readonly listed: Set<List<u8>> }
  claim every marks in @listed { is_earliest(marks, @named) }

pub spec fn Catalog.covers(self, marks: [u8]) -> Bool {
  any listed in @listed { is_rotation(marks, listed) }
}

pub fn Catalog.new(named: [Int] = []) -> Catalog {
  claim result.named == named and result.listed.is_empty()

  Catalog { named, listed: Set() }
}

// Returns the rotation to list, or none if some rotation has been listed already.
pub fn Catalog.add(edit self, marks: [u8]) -> List<u8>? {
  require marks.size > 0
  proved require has_entries(marks, @named)
  claim @named == old @named
  claim if result is some(added) {
    is_rotation(marks, added)
      and has_entries(added, @named)
      and @listed.keys() == (old @listed).keys() + [added]
  } else {
    identical(self, old self)
  }

  // Nothing is listed twice, and nothing is turned away unless it's been listed.
  claim if result is some(added) {
    every earlier in old @listed { not is_rotation(earlier, added) }
  }

  claim every earlier in old @listed { @listed.has(earlier) }
  claim if result is some(added) { @listed.has(added) }
  claim @covers(marks)
  claim every other: List<u8> {
    if (old self).covers(other) { @covers(other) }
  }

  earliest = earliest_rotation(marks, @named)
  proof best_rotation_is_earliest(marks, @named, earliest)
  prove every earlier in @listed {
    if is_rotation(earlier, earliest) { earlier == earliest }
  } by {
    only_one_is_earliest(earlier, earliest, @named)
  }

  if @listed.add(earliest) { earliest } else { none }
}
