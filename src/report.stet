// The wording of all that the command prints.
import ./entries { entry_beats, hit, rest }
import ./obstacles { Obstacle }
import ./rhythm { Rhythm, beat_after }
import ./solver { Verdict }

fn power_of_x(exponent: Int) -> Text {
  match exponent {
    0 => "1"
    1 => "x"
    else => "x^{exponent}"
  }
}

fn spaced(numbers: [Int]) -> Text { numbers.map(number => "{number}").join(" ") }

pub fn heading(rhythm: Rhythm) -> Text {
  """
    Rhythm:      {spaced(rhythm.beats)} in a cycle of {rhythm.cycle}
    Polynomial:  {rhythm.beats.map(power_of_x).join(" + ")}
    """
}

fn pieces(orders: [Int]) -> Text {
  if orders.is_empty() { "none" } else { orders.map(order => "Φ{order}").join(" ") }
}

pub fn factors(rhythm: Rhythm, dividing: [Int], others: [Int]) -> Text {
  """
    Cyclotomic factors of {power_of_x(rhythm.cycle)} - 1, apart from Φ1:
      that divide it:  {pieces(dividing)}
      that don't:      {pieces(others)}
    """
}

// Returns a mark for each beat of the cycle, for the voice with this entry.
fn voice_row(rhythm: Rhythm, entry: Int) -> List<u8> {
  require 0 <= entry < rhythm.cycle
  claim result.size == rhythm.cycle
  claim every beat, mark in result {
    mark == if rhythm.strikes(entry, beat) { hit } else { rest }
  }

  var row = List.filled(rhythm.cycle, rest)
  for beat in rhythm.beats { row[beat_after(entry, beat, rhythm.cycle)] = hit }
  row
}

// Returns the lines that number a grid's columns: every tenth beat, and then each one's last digit.
fn ruler(cycle: Int) -> List<Text> {
  var tens = "", units = ""
  for beat in 0..cycle by 10 { tens.add("{beat}".pad_end(10)) }
  for beat in 0..cycle { units.add_int(beat % 10) }
  if cycle > 10 { [tens.trim_end(), units] } else { [units] }
}

// Passes on a line at a time, since a grid can be as large as the cycle squared.
pub fn grid(rhythm: Rhythm, number: Int, canon: [u8], print: fn(Str)) {
  starts = entry_beats(canon)
  print("Canon {number}: enter on {spaced(starts)}")

  label_width = "{rhythm.cycle - 1}".size + 2
  for line in ruler(rhythm.cycle) { print("{" ".repeat(label_width)}  {line}") }
  for entry in starts {
    row = voice_row(rhythm, entry).into_text() else panic("the marks are ASCII")
    print("{"{entry}".pad_start(label_width)}  {row}")
  }
}

fn explanation(rhythm: Rhythm, obstacle: Obstacle) -> Text {
  strikes = rhythm.beats.size
  match obstacle {
    :uneven => """
      Each voice strikes {strikes} beats, and {rhythm.cycle} isn't a multiple of {strikes},
      so any number of voices would collide or leave a gap.
      """
    :wrong_voice_count(lacking, multiple) => """
      The rhythm's polynomial isn't divisible by {lacking.map(order => "Φ{order}").join(" or ")}, so the entries' has to be.
      That takes a multiple of {multiple} voices, but the cycle has room for exactly {rhythm.cycle / strikes}.
      """
    :lacks_product(first, second) => """
      The rhythm's polynomial is divisible by Φ{first} and Φ{second}, but not by Φ{first * second}.
      With {strikes} strikes, a canon needs that too (Coven and Meyerowitz's condition T2).
      """
  }
}

pub fn conclusion(rhythm: Rhythm, verdict: Verdict) -> Text {
  impossible = "No canon is possible in a cycle of {rhythm.cycle}."
  match verdict {
    :obstructed(obstacle) => "{impossible}\n{explanation(rhythm, obstacle)}"
    :nothing_fits => """
      {impossible}
      Division didn't settle it, but a full search did: all entries collide or leave a gap.
      """
    :all_listed(1) => "That's the only canon, apart from its rotations."
    :all_listed(count) => "That's all {count.with_noun("canon")}, apart from their rotations."
    :enough(count) => "Stopped after {count.with_noun("canon")}, as asked. There are more."
    :out_of_time(0) =>
      "Time ran out before a canon was found. There may be one: try a longer --time-limit."
    :out_of_time(count) =>
      "Time ran out after {count.with_noun("canon")}. There may be more: try a longer --time-limit."
  }
}
