// The wording of all that the command prints.
part proofs/report

import ./entries { entry_beats, hit, rest }
import ./nearest { Ending, Nearest }
import ./obstacles { Obstacle }
import ./offers { Offer }
import ./rhythm { Rhythm, beat_after }
import ./solver { Verdict }

fn power_of_x(exponent: Int) -> Text {
  match exponent {
    0 => "1"
    1 => "x"
    else => "x^{exponent}"
  }
}

fn spaced(numbers: [Int]) -> Text { numbers.map(number => "{number}").join(" ") }

pub fn heading(rhythm: Rhythm, named: [Int]) -> Text {
  lines = """
    Rhythm:      {spaced(rhythm.beats)} in a cycle of {rhythm.cycle}
    Polynomial:  {rhythm.beats.map(power_of_x).join(" + ")}
    """
  if named.is_empty() { lines } else { "{lines}\nMust enter:  {spaced(named)}" }
}

fn factor_names(orders: [Int]) -> Text {
  if orders.is_empty() { "none" } else { orders.map(order => "Φ{order}").join(" ") }
}

pub fn factors(rhythm: Rhythm, dividing: [Int], others: [Int]) -> Text {
  """
    Cyclotomic factors of {power_of_x(rhythm.cycle)} - 1, apart from Φ1:
      that divide it:  {factor_names(dividing)}
      that don't:      {factor_names(others)}
    """
}

// Returns a mark for each beat of the cycle, for the voice with this entry.
fn voice_row(rhythm: Rhythm, entry: Int) -> List<u8> {
  require 0 <= entry < rhythm.cycle
  claim result.size == rhythm.cycle
  claim every beat, mark in result {
    mark == if rhythm.strikes(entry, beat) { hit } else { rest }
  }

  var row = List.filled(rhythm.cycle, rest)
  for beat in rhythm.beats { row[beat_after(entry, beat, rhythm.cycle)] = hit }
  row
}

fn row_text(rhythm: Rhythm, entry: Int) -> Text {
  require 0 <= entry < rhythm.cycle
  claim result.size == rhythm.cycle
  claim every beat in 0..rhythm.cycle {
    result[beat] == if rhythm.strikes(entry, beat) { hit } else { rest }
  }

  voice_row(rhythm, entry).into_text() else panic("the marks are ASCII")
}

// Returns the lines that number a grid's columns: every tenth beat, and then each one's last digit.
fn ruler(cycle: Int) -> List<Text> {
  claim result.size == if cycle > 10 { 2 } else { 1 }

  var tens = "", units = ""
  for beat in 0..cycle by 10 { tens.add("{beat}".pad_end(10)) }
  for beat in 0..cycle { units.add_int(beat % 10) }
  if cycle > 10 { [tens.trim_end(), units] } else { [units] }
}

// How many characters come before a grid's first column.
spec fn margin(cycle: Int) -> Int { signed_decimal(cycle - 1).size + 4 }

// Says whether a line has the entry in its margin, and then marks just what that voice strikes.
spec fn shows_voice(line: [u8], rhythm: Rhythm, entry: Int) -> Bool {
  opaque
  left = margin(rhythm.cycle)
  label = signed_decimal(entry) + "  "
  line.size == left + rhythm.cycle
    and line[..left] == repeated_byte(' ', left - label.size) + label
    and every beat in 0..rhythm.cycle {
      line[left + beat] == if rhythm.strikes(entry, beat) { hit } else { rest }
    }
}

fn labeled_row(rhythm: Rhythm, entry: Int, label_width: Int) -> Text {
  require 0 <= entry < rhythm.cycle
  proved require label_width + 2 == margin(rhythm.cycle)
  claim shows_voice(result, rhythm, entry)

  proof larger_is_no_shorter(entry, rhythm.cycle - 1)
  "{"{entry}".pad_start(label_width)}  {row_text(rhythm, entry)}"
}

// Prints a line at a time, since a grid can be as large as the cycle squared.
pub fn print_grid(rhythm: Rhythm, number: Int, canon: [u8]) {
  // After the title and the ruler comes a row for each entry, in order, and nothing else.
  spec voices = range_list(0, canon.size).filter(beat => canon[beat] == hit)
  spec above = if rhythm.cycle > 10 { 3 } else { 2 }
  claim Console.print.calls.size == above + voices.size
  claim every i, entry in voices {
    shows_voice(Console.print.calls[above + i].args.t, rhythm, entry)
  }

  entries = entry_beats(canon)
  Console.print("Canon {number}: enter on {spaced(entries)}")

  label_width = "{rhythm.cycle - 1}".size + 2
  indent = " ".repeat(label_width)
  for line in ruler(rhythm.cycle) { Console.print("{indent}  {line}") }
  for done, entry in entries {
    invariant Console.print.calls.size == above + done
    invariant every i in 0..done {
      shows_voice(Console.print.calls[above + i].args.t, rhythm, entries[i])
    }

    Console.print(labeled_row(rhythm, entry, label_width))
  }
}

fn strikes_played(strikes: Int, times: Int) -> Text {
  if times == 1 {
    "{strikes} strikes"
  } else {
    "{strikes / times} strikes played {times} times over"
  }
}

fn explanation(rhythm: Rhythm, obstacle: Obstacle) -> Text {
  strikes = rhythm.beats.size
  match obstacle {
    :uneven => """
      Each voice strikes {strikes} beats, and {rhythm.cycle} isn't a multiple of {strikes},
      so any number of voices would collide or leave a gap.
      """
    :wrong_voice_count(lacking, multiple) => """
      The rhythm's polynomial isn't divisible by {lacking.map(order => "Φ{order}").join(" or ")}, so the entries' has to be.
      That takes a multiple of {multiple} voices, but the cycle has room for exactly {rhythm.cycle / strikes}.
      """
    :lacks_product(first, second, times) => """
      The rhythm's polynomial is divisible by Φ{first} and Φ{second}, but not by Φ{first * second}.
      With {strikes_played(strikes, times)}, a canon needs that too (Coven and Meyerowitz's condition T2).
      """
  }
}

pub fn conclusion(rhythm: Rhythm, verdict: Verdict) -> Text {
  claim result.starts_with("No canon is possible") == (verdict is :obstructed(_) | :nothing_fits)
  claim result.starts_with("No canon has") == (verdict is :entries_ruled_out(_))

  impossible = "No canon is possible in a cycle of {rhythm.cycle}."
  match verdict {
    :obstructed(obstacle) => "{impossible}\n{explanation(rhythm, obstacle)}"
    :nothing_fits => """
      {impossible}
      Division didn't settle it, but a full search did: all entries collide or leave a gap.
      """
    :entries_ruled_out(named) => "No canon has these entries: {spaced(named)}."
    :all_listed(1) => "That's the only canon, apart from its rotations."
    :all_listed(count) => "That's all {count.with_noun("canon")}, apart from their rotations."
    :enough(count) => "Stopped after {count.with_noun("canon")}, as asked. There are more."
    :enough_maybe_all(count) =>
      "Stopped after {count.with_noun("canon")}, as asked. There may be more."
    :out_of_time(0) =>
      "Time ran out before a canon was found. There may be one: try a longer --time-limit."
    :out_of_time(count) =>
      "Time ran out after {count.with_noun("canon")}. There may be more: try a longer --time-limit."
  }
}

// Prints a line at a time, since there can be thousands of offers.
pub fn print_nearest(mine: Rhythm, nearest: Nearest) {
  // After the title and my rhythm comes a line for each offer, in order, and then the last words.
  claim if nearest is :found(_, listed, why) {
    Console.print.calls.size == listed.size + 3
      and every i, offer in listed { Console.print.calls[2 + i].args.t == offer_line(offer) }
      and Console.print.calls[2 + listed.size].args.t == "\n{last_words(listed.size, why)}"
  }

  match nearest {
    :prime_cycle =>
      Console.print("In a cycle of {mine.cycle}, only one strike or every beat makes a canon.")
    :none_in_time =>
      Console.print("Time ran out before a nearby rhythm was found. Try a longer --time-limit.")
    :found(changes, offers, ending) => {
      Console.print("Nearest rhythms with a canon, {changes.with_noun("change")} away:")
      Console.print("  {row_text(mine, 0)}  yours")
      for done, offer in offers {
        invariant Console.print.calls.size == 2 + done
        invariant every i in 0..done { Console.print.calls[2 + i].args.t == offer_line(offers[i]) }

        Console.print(offer_line(offer))
      }

      Console.print("\n{last_words(offers.size, ending)}")
    }
  }
}

fn offer_line(offer: Offer) -> Text {
  claim every beat in 0..offer.rhythm.cycle {
    result.get(2 + beat) == if offer.rhythm.beats.has(beat) { hit } else { rest }
  }

  entries = entry_beats(offer.canon)
  "  {row_text(offer.rhythm, 0)}  {spaced(offer.rhythm.beats)}, enter on {spaced(entries)}"
}

fn last_words(count: Int, ending: Ending) -> Text {
  claim result.starts_with("That's") == (ending is :all_listed)
  claim result.starts_with("Stopped") == (ending is :enough)

  rhythms = count.with_noun("rhythm")
  match ending {
    :all_listed if count == 1 => "That's the only rhythm at that distance."
    :all_listed => "That's all {rhythms} at that distance."
    :enough => "Stopped after {rhythms}, as asked. There are more."
    :out_of_time => "Time ran out after {rhythms}. There may be more: try a longer --time-limit."
  }
}
