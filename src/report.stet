// The wording of all that the command prints.
import ./rhythm { Rhythm }

fn power_of_x(exponent: Int) -> Text {
  match exponent {
    0 => "1"
    1 => "x"
    else => "x^{exponent}"
  }
}

fn spaced(numbers: [Int]) -> Text { numbers.map(number => "{number}").join(" ") }

pub fn heading(rhythm: Rhythm) -> Text {
  """
    Rhythm:      {spaced(rhythm.beats)} in a cycle of {rhythm.cycle}
    Polynomial:  {rhythm.beats.map(power_of_x).join(" + ")}
    """
}
