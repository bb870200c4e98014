// The time limit. Work that may be long looks at the timer between its steps, and fails if it's up.

pub port Timer {
  is_up() -> Bool
}

pub data OutOfTime {}

pub fn stop_if_time_is_up() {
  if Timer.is_up() { fail OutOfTime {} }
}
