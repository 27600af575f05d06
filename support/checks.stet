// How the scripts in test/ check things. The first check that fails ends its script.

pub data Failed { what: Text }

pub fn ensure(is_true: Bool, what: Str) {
  if not is_true { fail Failed { what } }
}

// Prints the time too, to show how near it came.
pub fn ensure_within(limit: Duration, what: Str, time: Duration) {
  Console.print("{what} took {time}, and is allowed {limit}")
  ensure(time <= limit, "{what} is too slow")
}
