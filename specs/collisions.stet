// The definitions that the claims use for which jobs collide, and how they're reported.

part of stagger

// Whether some permitted offsets keep the two jobs from ever running at the same tick.
spec fn are_separable(a: Job, b: Job) -> Bool {
  any a_offset in 0..a.period {
    any b_offset in 0..b.period {
      a.permits(a_offset) and b.permits(b_offset) and never_meet(a, a_offset, b, b_offset)
    }
  }
}

// Unlike an Int, this has no limit. Two jobs may not meet until after 2^63 ticks.
spec data Tick { at: Int }

spec fn never_meet(a: Job, a_offset: Int, b: Job, b_offset: Int) -> Bool {
  every tick: Tick { not meet_at(a, a_offset, b, b_offset, tick) }
}

spec fn meet_at(a: Job, a_offset: Int, b: Job, b_offset: Int, tick: Tick) -> Bool {
  a.runs_at(a_offset, tick.at) > 0 and b.runs_at(b_offset, tick.at) > 0
}

// The collisions that each of the first `count` jobs has with those that are listed after it.
pub spec fn collisions_of_first(count: Int, batch: [Job]) -> [Collision] {
  require 0 <= count <= batch.size

  if count == 0 { return [] }
  collisions_of_first(count - 1, batch) + collisions_with(batch[count - 1], batch[count..])
}

pub spec fn collisions_with(first: Job, others: [Job]) -> [Collision] {
  others.filter(second => not are_separable(first, second)).map(second => Collision {
    first: first.name,
    second: second.name,
    shared_factor: first.period.gcd(second.period),
  })
}

// Whether the two jobs can be kept apart, or else are reported.
pub spec fn is_settled(found: [Collision], first: Job, second: Job) -> Bool {
  are_separable(first, second) or any pair in found { is_about(pair, first, second) }
}

pub spec fn is_about(pair: Collision, first: Job, second: Job) -> Bool {
  pair.first == first.name
    and pair.second == second.name
    and pair.shared_factor == first.period.gcd(second.period)
}
