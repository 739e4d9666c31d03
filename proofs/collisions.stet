// Why a look at a ring as long as the shared factor settles whether two jobs ever meet.

part of stagger

spec fn ring_of(a: Job, b: Job) -> Int {
  claim result >= 1 and a.period % result == 0 and b.period % result == 0

  a.period.gcd(b.period)
}

spec fn slack_of(a: Job, b: Job) -> Int { ring_of(a, b) - a.duration - b.duration }

// Whether b's run fits, on the ring, between the end of a's run and its next start.
spec fn is_clear(a: Job, a_offset: Int, b: Job, b_offset: Int) -> Bool {
  phase_of(b_offset - a_offset - a.duration, ring_of(a, b)) <= slack_of(a, b)
}

proof fn periods_keep_phase(n: Int, a: Job, a_laps: Int, b: Job, b_laps: Int) {
  claim phase_of(n + a_laps * a.period + b_laps * b.period, ring_of(a, b))
    == phase_of(n, ring_of(a, b))

  spec ring = ring_of(a, b)
  spec laps = a_laps * (a.period / ring) + b_laps * (b.period / ring)
  modular.whole_laps_keep_phase(n, laps, ring)
}

proof fn runs_early_in_period(job: Job, offset: Int, tick: Int) {
  claim (job.runs_at(offset, tick) > 0) == (phase_of(tick - offset, job.period) < job.duration)
}

proof fn clear_jobs_do_not_meet(a: Job, a_offset: Int, b: Job, b_offset: Int, tick: Int) {
  require is_clear(a, a_offset, b, b_offset)
  claim a.runs_at(a_offset, tick) <= 0 or b.runs_at(b_offset, tick) <= 0

  spec into_a = phase_of(tick - a_offset, a.period)
  spec into_b = phase_of(tick - b_offset, b.period)
  if into_a < a.duration and into_b < b.duration {
    spec gap = into_a - into_b - a.duration
    periods_keep_phase(
      gap,
      a,
      lap_of(tick - a_offset, a.period),
      b,
      -lap_of(tick - b_offset, b.period),
    )
  }
}

// The runs overlap on the ring, and Bezout's multiples give a tick where they really do.
proof fn other_jobs_meet(a: Job, a_offset: Int, b: Job, b_offset: Int) {
  require not is_clear(a, a_offset, b, b_offset)
  claim not never_meet(a, a_offset, b, b_offset)

  spec ring = ring_of(a, b)
  spec gap = b_offset - a_offset - a.duration
  spec lead = phase_of(gap, ring) - ring + a.duration
  spec into_a = max(lead, 0)
  spec into_b = into_a - lead
  spec laps = lap_of(gap, ring) + 1
  spec multiples = modular.bezout(a.period, b.period)
  modular.bezout_finds_gcd(a.period, b.period)
  prove laps * ring == laps * multiples.x * a.period + laps * multiples.y * b.period

  spec tick = Tick { at: a_offset + into_a + laps * multiples.x * a.period }
  modular.whole_laps_keep_phase(into_b, -(laps * multiples.y), b.period)
  runs_early_in_period(b, b_offset, tick.at)

  // This is the tick that `never_meet` says there isn't.
  prove meet_at(a, a_offset, b, b_offset, tick)
}

// A `proved require` names this, so it calls no ordinary function. job.stet says why.
spec fn is_in_period(spans: Spans, job: Job) -> Bool {
  match spans {
    :single(first, spread) => 0 <= first[0] < job.period and 0 <= spread < job.period
    :listed(firsts) => firsts.size > 0 and every first in firsts { 0 <= first < job.period }
  }
}

spec fn describes(spans: Spans, job: Job) -> Bool {
  is_in_period(spans, job) and every offset in 0..job.period {
    job.permits(offset)
      == any first in spans.firsts() { phase_of(offset - first, job.period) <= spans.spread() }
  }
}

// The test that the code makes of one range of a's offsets and one of b's.
spec fn ranges_fit(
  a: Job,
  a_first: Int,
  a_spread: Int,
  b: Job,
  b_first: Int,
  b_spread: Int,
) -> Bool {
  phase_of(b_first + b_spread - a_first - a.duration, ring_of(a, b))
    <= slack_of(a, b) + a_spread + b_spread
}

spec fn spans_fit(a: Job, of_a: Spans, b: Job, of_b: Spans) -> Bool {
  any a_first in of_a.firsts() {
    any b_first in of_b.firsts() {
      ranges_fit(a, a_first, of_a.spread(), b, b_first, of_b.spread())
    }
  }
}

proof fn clear_offsets_fit(a: Job, of_a: Spans, a_offset: Int, b: Job, of_b: Spans, b_offset: Int) {
  require describes(of_a, a), describes(of_b, b)
  require a.permits(a_offset), b.permits(b_offset), is_clear(a, a_offset, b, b_offset)
  claim spans_fit(a, of_a, b, of_b)

  if of_a.firsts().first_where(first => phase_of(a_offset - first, a.period) <= of_a.spread())
        is some(a_first)
      and of_b.firsts().first_where(first => phase_of(b_offset - first, b.period) <= of_b.spread())
        is some(b_first) {
    spec ring = ring_of(a, b)
    spec gap = b_offset - a_offset - a.duration
    spec extra = phase_of(a_offset - a_first, a.period)
      + of_b.spread()
      - phase_of(b_offset - b_first, b.period)
    periods_keep_phase(
      gap + extra,
      a,
      lap_of(a_offset - a_first, a.period),
      b,
      -lap_of(b_offset - b_first, b.period),
    )
    modular.whole_laps_keep_phase(phase_of(gap, ring) + extra, lap_of(gap, ring), ring)
  }
}

// Moving a later and b earlier, each within its range, narrows the gap to the slack.
proof fn fitting_ranges_separate(
  a: Job,
  of_a: Spans,
  a_first: Int,
  b: Job,
  of_b: Spans,
  b_first: Int,
) {
  require describes(of_a, a),
    describes(of_b, b),
    of_a.firsts().has(a_first),
    of_b.firsts().has(b_first)
  require slack_of(a, b) >= 0, ranges_fit(a, a_first, of_a.spread(), b, b_first, of_b.spread())
  claim are_separable(a, b)

  spec ring = ring_of(a, b)
  spec gap = b_first + of_b.spread() - a_first - a.duration
  spec later = min(phase_of(gap, ring), of_a.spread())
  spec earlier = min(phase_of(gap, ring) - later, of_b.spread())
  spec a_offset = phase_of(a_first + later, a.period)
  spec b_offset = phase_of(b_first + of_b.spread() - earlier, b.period)
  spec a_laps = lap_of(a_first + later, a.period)
  spec b_laps = lap_of(b_first + of_b.spread() - earlier, b.period)
  modular.splits_one_way(b_offset - b_first, b.period, -b_laps, of_b.spread() - earlier)
  prove a.permits(a_offset) and b.permits(b_offset)

  periods_keep_phase(gap - later - earlier, a, a_laps, b, -b_laps)
  modular.splits_one_way(
    gap - later - earlier,
    ring,
    lap_of(gap, ring),
    phase_of(gap, ring) - later - earlier,
  )
  prove every tick: Tick { not meet_at(a, a_offset, b, b_offset, tick) } by {
    clear_jobs_do_not_meet(a, a_offset, b, b_offset, tick.at)
  }
}

proof fn separable_jobs_fit(a: Job, of_a: Spans, b: Job, of_b: Spans) {
  require describes(of_a, a), describes(of_b, b)
  claim are_separable(a, b) == (slack_of(a, b) >= 0 and spans_fit(a, of_a, b, of_b))

  prove every a_offset in 0..a.period {
    every b_offset in 0..b.period {
      if a.permits(a_offset) and b.permits(b_offset) and never_meet(a, a_offset, b, b_offset) {
        slack_of(a, b) >= 0 and spans_fit(a, of_a, b, of_b)
      }
    }
  } by {
    if is_clear(a, a_offset, b, b_offset) {
      clear_offsets_fit(a, of_a, a_offset, b, of_b, b_offset)
    } else {
      other_jobs_meet(a, a_offset, b, b_offset)
    }
  }

  prove every a_first in of_a.firsts() {
    every b_first in of_b.firsts() {
      if slack_of(a, b) >= 0 and ranges_fit(a, a_first, of_a.spread(), b, b_first, of_b.spread()) {
        are_separable(a, b)
      }
    }
  } by {
    fitting_ranges_separate(a, of_a, a_first, b, of_b, b_first)
  }
}

proof fn long_runs_meet(a: Job, b: Job) {
  require slack_of(a, b) < 0
  claim not are_separable(a, b)

  prove every a_offset in 0..a.period {
    every b_offset in 0..b.period { not never_meet(a, a_offset, b, b_offset) }
  } by {
    other_jobs_meet(a, a_offset, b, b_offset)
  }
}

proof fn gap_of_phases(from: Int, to: Int, ring: Int) {
  require from >= 0, to >= 0, ring >= 1
  claim phase_of(to % ring - from % ring, ring) == phase_of(to - from, ring)

  modular.whole_laps_keep_phase(to % ring - from % ring, to / ring - from / ring, ring)
}
