// Each limit is a multiple of a time that's measured here, so that a slow machine doesn't decide
// it.

pub fn check(holds: Bool, what: Str) {
  if not holds { panic("expected that {what}") }
}

pub fn time_of<E>(work: fn() fails E) -> Duration fails E {
  start = Clock.monotonic()
  work()
  Clock.monotonic() - start
}

pub fn in_time<T: Owned, E>(limit: Duration, what: Str, work: fn() -> T fails E) -> T fails E {
  start = Clock.monotonic()
  answer = work()
  taken = Clock.monotonic() - start
  Console.print("{what}: {taken}, of {limit}")
  check(taken < limit, "{what} takes under {limit}, and not {taken}")
  answer
}
