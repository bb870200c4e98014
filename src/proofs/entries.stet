// Rotation is an equivalence, and each of its classes has just one earliest member with the named
// entries, if it has any.
part of entries

proof fn rotations_add(marks: [u8], first: Int, second: Int) {
  require 0 <= first < marks.size, 0 <= second < marks.size
  claim rotated(rotated(marks, first), second) == rotated(
    marks,
    if first + second < marks.size { first + second } else { first + second - marks.size },
  )
}

pub proof fn rotation_is_transitive(a: [u8], b: [u8], c: [u8]) {
  require is_rotation(a, b), is_rotation(b, c)
  claim is_rotation(a, c)

  prove every first in 0..a.size {
    if b == rotated(a, first) { is_rotation(a, c) }
  } by {
    prove every second in 0..a.size {
      if c == rotated(b, second) { is_rotation(a, c) }
    } by {
      rotations_add(a, first, second)
    }
  }
}

proof fn rotation_is_symmetric(a: [u8], b: [u8]) {
  require is_rotation(a, b)
  claim is_rotation(b, a)

  prove every shift in 0..a.size {
    if b == rotated(a, shift) { is_rotation(b, a) }
  } by {
    rotations_add(a, shift, if shift == 0 { 0 } else { a.size - shift })
  }
}

proof fn best_rotation_is_earliest(marks: [u8], named: [Int], best: [u8]) {
  require is_rotation(marks, best), has_entries(best, named)
  require has_no_earlier_rotation(marks, named, best)
  claim is_earliest(best, named)

  prove every shift in 0..best.size {
    if has_entries(rotated(best, shift), named) { not best.less(rotated(best, shift)) }
  } by {
    rotation_is_transitive(marks, best, rotated(best, shift))
  }
}

proof fn only_one_is_earliest(a: [u8], b: [u8], named: [Int]) {
  require is_rotation(a, b), is_earliest(a, named), is_earliest(b, named)
  claim a == b

  rotation_is_symmetric(a, b)
}
