// What the benchmarks share to read their arguments, check their answers and time their lookups.

import didyoumean { Dictionary }

pub data UsageError { usage: Text }

pub UsageError is Shown {
  fn text(self) -> Text { "usage: {@usage}" }
}

// Returns which of the loads the program's one argument names.
pub fn chosen_load(program: Str, names: [Str]) -> Size {
  if Env.args() is [argument] and names.find(argument.utf8_lossy()) is some(at) { return at }
  fail UsageError { usage: "{program} {names.join("|")}" }
}

pub data WrongAnswer {}

pub WrongAnswer is Shown {
  fn text(self) -> Text { "the dictionary gave a wrong answer" }
}

pub fn verify(is_right: Bool) {
  if not is_right { fail WrongAnswer {} }
}

// Returns the mean time of a lookup, in microseconds. `distance_of` is given each query's index. A
// short list is repeated until the clock can time it well.
pub fn time_lookups(
  dictionary: Dictionary<u8>,
  queries: [List<u8>],
  distance_of: fn(Size) -> Int,
) -> F64 {
  start = Clock.monotonic()
  var count = 0
  while Clock.monotonic() - start < 2ms {
    for at, query in queries { _ = dictionary.lookup(query, distance_of(at)) }
    count += queries.size
  }

  F64((Clock.monotonic() - start).micros()) / F64(count)
}
