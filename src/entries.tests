import ./model

fn pattern_of(marks: [Bool]) -> List<u8> {
  marks.map(is_hit => if is_hit { hit } else { rest })
}

expect entry_beats(".x..xx") == [1, 4, 5]
expect earliest_rotation("x..x.x") == "xx..x.".bytes

test "the earliest rotation is the model's first" (first: Bool, others: List<Bool>) {
  entries = pattern_of([first] + others)
  expect entry_beats(earliest_rotation(entries))
    == model.first_rotation(entries.size, entry_beats(entries))
}

test "a rotation is listed once, but a mirror image is another canon" {
  var catalog = Catalog()
  expect catalog.add("..xx.x.") == "xx.x...".bytes
  expect catalog.add("..xx.x.") is none
  expect catalog.add("x.x...x") is none
  expect catalog.add(".x.xx..") == "xx...x.".bytes
}
