// A plain, slow model of the package, which plays every run out tick by tick. It uses the package's
// types, but none of its working, so that one slip can't change both.
import stagger { Job, Move, Placement }

// The model looks at this many ticks, so every drawn period divides it.
pub const horizon = 360

pub fn permitted(job: Job) -> List<Int> {
  match job.offsets {
    :anywhere => List.filled_by(job.period, offset => offset)
    :between(first, last) => {
      var offsets: List<Int> = [first], at = first
      while at != last {
        at = (at + 1) % job.period
        offsets.push(at)
      }

      offsets
    }
    :one_of(listed) => listed
    :fixed(offset) => [offset]
  }
}

pub fn is_pinned(job: Job) -> Bool { Set.of(permitted(job)).size == 1 }

// Returns these loads with the job's runs added. The job started long before tick 0.
pub fn with_runs(take loads: List<Int>, job: Job, offset: Int) -> List<Int> {
  var sums = take loads, start = offset - job.duration * job.period
  while start < sums.size {
    for tick in max(start, 0)..min(start + job.duration, sums.size) { sums[tick] += job.load }
    start += job.period
  }

  sums
}

pub fn idle() -> List<Int> { List.filled(horizon, 0) }

pub fn highest(loads: [Int]) -> Int { loads.max() else panic("there are no ticks") }

pub fn loads_of(placements: [Placement]) -> List<Int> {
  var loads = idle()
  for placed in placements { loads = with_runs(loads, placed.job, placed.offset) }
  loads
}

pub fn cycle_of(placements: [Placement]) -> Int {
  cycles = List.filled_by(horizon, index => index + 1)
  cycles.first_where(cycle => placements.all(placed => cycle % placed.job.period == 0))
    else panic("every period divides the horizon")
}

// The highest and the total of the loads that a job's runs meet. If its runs overlap, just the
// ticks with the most of them count.
pub fn loads_met(loads: [Int], job: Job, offset: Int) -> (Int, Int) {
  runs = with_runs(idle(), Job(job.name, job.period, job.duration), offset)
  most = highest(runs)
  var met = List<Int>()
  for tick, load in loads {
    if runs[tick] == most { met.push(load) }
  }

  (highest(met), met.sum())
}

pub fn offset_if_added(placements: [Placement], job: Job) -> Int {
  loads = loads_of(placements)
  permitted(job).min_by(offset => (loads_met(loads, job, offset), offset))
    else panic("no offset is permitted")
}

pub fn in_placing_order(batch: [Job]) -> List<Job> {
  batch.sorted_by(
    job => (
      not is_pinned(job),
      -highest(with_runs(idle(), job, 0)),
      -job.duration * (horizon / job.period),
      job.name[..],
    )
  )
}

// The peak, and how many ticks have it.
fn score_of(placements: [Placement]) -> (Int, Int) {
  loads = loads_of(placements)
  peak = highest(loads)
  (peak, loads.count(load => load == peak))
}

data Attempt { score: (Int, Int), move: Move, placements: List<Placement> }

fn attempt(placements: [Placement], at: Int) -> Attempt {
  var moved = copy placements
  placed = moved.remove(at)
  to = offset_if_added(moved, placed.job)
  moved.insert(at, Placement { job: placed.job, offset: to })
  score = score_of(moved)
  move = Move { name: placed.job.name, from: placed.offset, to, peak: score.0 }
  Attempt { score, move, placements: moved }
}

// This follows the four steps in README.md, and tries every job at every step.
pub fn plain_plan(start: [Placement], max_moves: Int) -> List<Move> {
  var placements = copy start, moves = List<Move>()
  while moves.size < max_moves {
    attempts = List.filled_by(placements.size, at => attempt(placements, at))
    best = attempts.min_by(one => (one.score, one.move.name[..])) else break
    if best.score >= score_of(placements) { break }
    moves.push(best.move)
    placements = best.placements
  }

  while moves.last() is some(last) {
    before = moves.get(moves.size - 2)?.peak else score_of(start).0
    if last.peak < before { break }
    moves.pop()
  }

  moves
}

// Tries every pair of offsets, over a time in which both jobs repeat.
pub fn always_meet(a: Job, b: Job) -> Bool {
  one_a = Job("a", a.period, a.duration)
  one_b = Job("b", b.period, b.duration)
  var cycle = a.period
  while cycle % b.period != 0 { cycle += a.period }
  quiet = List.filled(cycle, 0)
  permitted(a).all(a_offset => {
    a_runs = with_runs(quiet, one_a, a_offset)
    permitted(b).all(b_offset => {
      b_runs = with_runs(quiet, one_b, b_offset)
      any tick in 0..quiet.size { a_runs[tick] > 0 and b_runs[tick] > 0 }
    })
  })
}
