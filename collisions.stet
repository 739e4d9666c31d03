// Finds the pairs of jobs that can't be kept apart, without a schedule or their common cycle.
//
// Over time, the gaps between two jobs' starts take every value that equals the gap between their
// offsets, modulo the greatest common factor of their periods. So the jobs stay apart just when
// their runs don't overlap on a ring of that many ticks.

part of stagger

// Two jobs that will sometimes run together, whichever of their permitted offsets they get.
// `shared_factor` is the greatest common factor of their periods. To stay apart, both of their runs
// would have to fit side by side in that many ticks.
pub data Collision { first: Text, second: Text, shared_factor: Int }

// Returns every such pair once, in the order that the jobs are listed. It doesn't examine their
// cycle, so that may be of any length. Jobs that share a name are still judged as separate jobs.
pub fn unavoidable_collisions(batch: [Job]) -> List<Collision> {
  claim result == collisions_of_first(batch.size, batch)

  claim every pair in result {
    any j in 0..batch.size {
      any i in 0..j {
        is_about(pair, batch[i], batch[j]) and not are_separable(batch[i], batch[j])
      }
    }
  }

  claim every i in 0..batch.size {
    every j in i + 1..batch.size { is_settled(result, batch[i], batch[j]) }
  }

  var found = List<Collision>()
  for index, first in batch {
    for later in index + 1..batch.size {
      invariant found
        == collisions_of_first(index, batch) + collisions_with(first, batch[index + 1..later])

      second = batch[later]
      if can_stay_apart(first, second) { continue }
      factor = shared_factor(first, second)
      found.push(Collision { first: first.name, second: second.name, shared_factor: factor })
    }
  }

  found
}

// A job's permitted offsets are those from each of `firsts()` to `spread()` ticks after it, modulo
// its period. Every pair of jobs needs these, so neither case allocates.
type Spans =
  // The first offset, as an array so that it can be lent as a list, and the spread.
  | single([Int; 1], Int)
  // This borrows the job's own list.
  | listed([Int])

fn Spans.firsts(self) -> [Int] {
  match self {
    :single(first, _) => first
    :listed(firsts) => firsts
  }
}

fn Spans.spread(self) -> Int {
  match self {
    :single(_, spread) => spread
    :listed(_) => 0
  }
}

fn spans_of(job: Job) -> Spans {
  claim describes(result, job)

  match job.offsets {
    :anywhere => :single([0], job.period - 1)
    :between(first, last) => :single([first], (last - first).floor_mod(job.period))
    :one_of(listed) => :listed(listed)
    :fixed(only) => :single([only], 0)
  }
}

fn shared_factor(a: Job, b: Job) -> Int { a.period.gcd(b.period) }

fn can_stay_apart(a: Job, b: Job) -> Bool {
  claim result == are_separable(a, b)

  ring = shared_factor(a, b)
  if i128(a.duration) + b.duration > ring {
    proof long_runs_meet(a, b)
    return false
  }

  of_a = spans_of(a)
  of_b = spans_of(b)

  // The test gives the same answer with the jobs either way round.
  proof separable_jobs_fit(a, of_a, b, of_b)
  proof separable_jobs_fit(b, of_b, a, of_a)
  if of_a.firsts().size >= of_b.firsts().size {
    fits_with_shorter(a, of_a, b, of_b, ring)
  } else {
    fits_with_shorter(b, of_b, a, of_a, ring)
  }
}

// Only b's list is sorted, so it should be the shorter. Most pairs are settled by b's first offset,
// and need no sort at all. The ring is passed on, to save finding it again with the jobs swapped.
fn fits_with_shorter(a: Job, of_a: Spans, b: Job, of_b: Spans, ring: Ticks) -> Bool {
  require ring == shared_factor(a, b) or ring == shared_factor(b, a)
  proved require is_in_period(of_a, a), is_in_period(of_b, b)
  claim result == spans_fit(a, of_a, b, of_b)

  b_first = Spans.single([of_b.firsts()[0]], of_b.spread())
  has_fit(a, of_a, b, b_first, ring) or (of_b.firsts().size > 1 and has_fit(a, of_a, b, of_b, ring))
}

fn has_fit(a: Job, of_a: Spans, b: Job, of_b: Spans, ring: Ticks) -> Bool {
  require ring == shared_factor(a, b) or ring == shared_factor(b, a)
  proved require is_in_period(of_a, a), is_in_period(of_b, b)
  claim result == spans_fit(a, of_a, b, of_b)

  // b has to start at most `slack` ticks after a ends. Measuring from a's earliest end to b's
  // latest start, each job's spread allows that much more. These sums may not fit in an Int.
  slack = i128(ring) - a.duration - b.duration
  widest_gap = slack + of_a.spread() + of_b.spread()
  starts = of_b.firsts().map(first => on_ring(first, of_b.spread(), ring)).sorted()

  for done, first in of_a.firsts() {
    invariant every tried in of_a.firsts()[..done] {
      every b_first in of_b.firsts() {
        not ranges_fit(a, tried, of_a.spread(), b, b_first, of_b.spread())
      }
    }

    end = on_ring(first, a.duration, ring)
    prove every b_first in of_b.firsts() {
      ranges_fit(a, first, of_a.spread(), b, b_first, of_b.spread())
        == (phase_of(on_ring(b_first, of_b.spread(), ring) - end, ring) <= widest_gap)
    } by {
      gap_of_phases(first + a.duration, b_first + of_b.spread(), ring)
    }

    if gap_to_next(starts, end, ring) <= widest_gap { return true }
  }

  false
}

// The sum fits in a u64, which is much quicker to divide than an i128.
fn on_ring(tick: Int, later: Int, ring: Int) -> Int {
  require tick >= 0, later >= 0, ring >= 1
  claim result == (tick + later) % ring and 0 <= result < ring

  Int((u64(tick) + u64(later)) % u64(ring))
}

// The distance round the ring from a tick to the next of these starts, which are in order.
fn gap_to_next(starts: [Int], tick: Int, ring: Int) -> i128 {
  require starts.size > 0, 0 <= tick < ring
  proved require starts.sorted((a, b) => a < b), every start in starts { 0 <= start < ring }
  claim every start in starts { result <= phase_of(start - tick, ring) }
  claim any start in starts { result == phase_of(start - tick, ring) }

  next = starts.partition_point(start => start < tick)
  if next < starts.size { i128(starts[next]) - tick } else { i128(starts[0]) + ring - tick }
}
