import ./model

fn marks_of(hits: [Bool]) -> List<u8> {
  hits.map(is_hit => if is_hit { hit } else { rest })
}

expect entry_beats(".x..xx") == [1, 4, 5]
expect earliest_rotation("x..x.x") == "xx..x.".bytes
expect earliest_rotation("x..x.x", [3]) == "x.xx..".bytes
expect earliest_rotation("..xx.x", [2]) == "x.x..x".bytes

test "the earliest rotation is the model's first" (first: Bool, others: List<Bool>) {
  marks = marks_of([first] + others)
  expect entry_beats(earliest_rotation(marks))
    == model.first_rotation(marks.size, entry_beats(marks))
}

test "the earliest rotation that keeps some named entries is the model's first" {
  size = each(1..=8)
  for pattern in 1..(1 << size) {
    marks = marks_of(List.filled_by(size, beat => ((pattern >> beat) & 1) == 1))
    for kept in 0..(1 << size) {
      named = model.beats_of(pattern & kept)
      expect entry_beats(earliest_rotation(marks, named))
        == model.first_rotation(size, entry_beats(marks), named)
    }
  }
}

test "a rotation is listed once, but a mirror image is another canon" {
  var catalog = Catalog()
  expect catalog.add("..xx.x.") == "xx.x...".bytes
  expect catalog.add("..xx.x.") is none
  expect catalog.add("x.x...x") is none
  expect catalog.add(".x.xx..") == "xx...x.".bytes
}

test "a canon is listed once, even if several of its rotations have the named entries" {
  var catalog = Catalog([1, 2])
  expect catalog.add(".xxx....") == "xxx.....".bytes
  expect catalog.add("xxx.....") is none
  expect catalog.add(".xx...x.") == ".xx...x.".bytes
}
