// What the scripts share for checking answers and times.

pub fn check(holds: Bool, what: Str) {
  if not holds { panic("expected that {what}") }
}

pub fn time_of<E>(work: fn() fails E) -> Duration fails E {
  start = Clock.monotonic()
  work()
  Clock.monotonic() - start
}

// Give this a multiple of a time that was measured in the same run, so that a slow machine doesn't
// decide it.
pub fn in_time<T: Owned, E>(limit: Duration, what: Str, work: fn() -> T fails E) -> T fails E {
  start = Clock.monotonic()
  answer = work()
  taken = Clock.monotonic() - start
  Console.print("{what}: {taken}, of {limit}")
  check(taken < limit, "{what} takes under {limit}, and not {taken}")
  answer
}

// The best of several tries, so that a busy machine doesn't decide it.
pub fn least_time(work: fn()) -> Duration {
  var least = 1h
  for _ in 0..5 { least = min(least, time_of(work)) }
  least
}
