// With no entry named, the search only looks for canons with a voice on beat 0, and every canon is
// a rotation of one.
part of listing

proof fn starting_on_zero_is_enough(rhythm: Rhythm, catalog: Catalog) {
  require every target: List<u8> {
    if is_canon(rhythm, target) and target[0] == hit { catalog.covers(target) }
  }

  claim every target: List<u8> {
    if is_canon(rhythm, target) { catalog.covers(target) }
  }

  prove every target: List<u8> {
    if is_canon(rhythm, target) { catalog.covers(target) }
  } by {
    if target.find(hit) is some(first) {
      from_zero = entries.rotated(target, first)
      rotating_keeps_a_canon(rhythm, target, from_zero)
      prove every listed in catalog.listed {
        if is_rotation(from_zero, listed) { is_rotation(target, listed) }
      } by {
        entries.rotation_is_transitive(target, from_zero, listed)
      }
    }
  }
}
