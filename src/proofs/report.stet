// The last beat has the widest label, so every label fits the margin.
part of report

proof fn larger_is_no_shorter(small: Int, large: Int) {
  require 0 <= small <= large
  decreases large
  claim decimal(small).size <= decimal(large).size

  if small >= 10 { larger_is_no_shorter(small / 10, large / 10) }
}
