// Plans a few moves that lower a schedule's peak.

part of stagger

// The job with this name goes from one offset to another, which leaves this peak load.
pub data Move { name: Text, from: Int, to: Int, peak: Int }

// Returns at most `max_moves` moves, to be made in order, and doesn't make them. Each is the best
// after those before it, and the last one lowers the peak.
pub fn Schedule.plan_moves(self, max_moves: Int) -> List<Move> {
  claim is_plan(@placements, @cycle(), max_moves, result)
  claim result.size <= max(max_moves, 0) and are_steps(@placements, @cycle(), result)
  claim if result.last() is some(last) { last.peak < peak_of(@placements, @cycle()) }

  proof profile_has_loads(self)
  spec cycle = @cycle()
  spec start = peak_of(@placements, cycle)

  // Once the peak is down to this, any more steps would only be dropped.
  lowest = if max_moves > 0 { @pinned_peak() } else { 0 }
  prove pinned_load(@placements, 0) >= 0
  var trial = copy self, moves = List<Move>(), peak = @profile.score().peak, worthwhile = 0
  while moves.size < max_moves and peak > lowest {
    invariant trial.placements == after_moves(@placements, moves) and trial.cycle() == cycle
    invariant peak == peak_of(trial.placements, cycle) == peak_after(moves, moves.size, start)
    invariant 0 <= worthwhile <= moves.size
      and is_worthwhile_part(moves[..worthwhile], moves, start)
    invariant peak <= start and (worthwhile == 0 or moves[worthwhile - 1].peak < start)
    invariant is_held_at(trial.placements, cycle, lowest)

    move = trial.next_move() else break
    spec before = trial.placements
    proof next_move_is_sound(before, cycle, move)
    proof step_is_held(before, cycle, lowest, move)
    trial.move(move.name, move.to) catch _ { panic("a planned move is permitted") }
    moves.push(move)
    if move.peak < peak {
      peak = move.peak
      worthwhile = moves.size
    }
  }

  proof later_steps_are_dropped(@placements, cycle, max_moves, moves, moves[..worthwhile], lowest)
  copy moves[..worthwhile]
}

// The peak that the pinned jobs make by themselves. No move can go below it.
fn Schedule.pinned_peak(self) -> Int {
  claim is_held_at(@placements, @cycle(), result)

  var pinned = @placements.filter(placed => placed.job.is_pinned())
  pinned.sort_by(placed => placed.job.period)

  // The jobs with each period share one pass over the cycle.
  by_period = pinned.chunks_by(placed => placed.job.period)
  proof periods_make_pinned_load(self, pinned, by_period)
  var profile = Profile.new()
  cycle = cycle_of(pinned, @cycle())
  profile.stretch_to(cycle)
  for done, same_period in by_period {
    invariant profile.total_height == by_period[..done].sum(one => total_height_of(one))
    invariant every tick: Int {
      profile.load_at(tick) == by_period[..done].sum(one => combined_load(one, tick))
    }

    prove repeat_after(pinned, cycle) and repeat_after(same_period, same_period[0].job.period)
    prove by_period[..done + 1].sum(one => total_height_of(one))
      <= by_period.sum(one => total_height_of(one))
    profile.merge(profile_of(same_period, same_period[0].job.period))
  }

  tick = profile.peak_tick()
  prove pinned_load(@placements, tick) == profile.load_at(tick)
  profile.load_at(tick)
}

// Of the moves that take a job to where it would be added now, returns the one that leaves the best
// score, and then has the first name. It's none if no such move betters the score.
fn Schedule.next_move(self) -> Move? {
  claim if result is some(move) {
    is_next_move(@placements, @cycle(), move)
  } else {
    has_no_next_move(@placements, @cycle())
  }

  proof profile_has_loads(self)
  spec cycle = @cycle()
  order = trying_order(@placements)

  // The shortest periods are folded from this, which saves a pass over the cycle for each.
  periods = order.map(at => @placements[at].job.period)
  frequent = Fold(@profile, frequent_cycle(periods, @cycle()))

  var best: Move? = none, best_score = frequent.score(), fold = frequent.narrowed(1)
  for done, at in order {
    // The lead is a real move, if there's one yet, and no job that was tried beats it.
    invariant fold.loads == @profile.loads and is_lead(@placements, cycle, best, best_score)
    invariant every tried in order[..done] {
      stays_behind(@placements, cycle, tried, best, best_score)
    }

    Placement { job, offset: from } = @placements[at]
    proof profile_includes_job(self, at)
    if job.load == 0 or not job.needs_search() {
      proof inert_job_stays_behind(self, at, best, best_score)
      continue
    }

    // This is the worst score with which the job would take the lead.
    wins_tie = best is some(move) and job.name < move.name
    goal = Score { peak: best_score.peak, ticks: best_score.ticks - Int(not wins_tie) }
    if fold.period() != job.period {
      is_frequent = frequent.period() % job.period == 0
      fold = if is_frequent { frequent.narrowed(job.period) } else { Fold(@profile, job.period) }
    }

    if not screen.could_reach(fold, job, from, goal) {
      proof screened_job_stays_behind(self, at, best, best_score, fold, goal)
      continue
    }

    // The move is tried and then undone, since the next job may use the same fold.
    fold.remove(job, from)
    proof has_loads_without(self, at, fold.loads)
    to = fold.best_offset(job)
    fold.add(job, to)
    proof has_loads_after(self, at, to, fold.loads)
    score = fold.score()
    fold.remove(job, to)
    fold.add(job, from)
    if score <= goal {
      best = Move { name: job.name, from, to, peak: score.peak }
      best_score = score
    }

    prove stays_behind(@placements, cycle, at, best, best_score)
  }

  proof lead_is_next_move(@placements, cycle, best, best_score)
  best
}

// Given the jobs' periods from the shortest up, returns a short cycle that covers as many of them
// as it's worth. The jobs with one period share a fold, so each period makes just one pass over it.
fn frequent_cycle(take periods: List<Ticks>, whole: CycleLimit) -> Ticks {
  claim result <= whole and whole % result == 0

  periods.dedup()
  var cycle: Ticks = 1
  for done, period in periods {
    cycle = short_cycle_with(cycle, period, passes: done + 1, whole) else break
  }

  cycle
}

// Returns the jobs' positions, in an order that only matters for speed. The shortest periods come
// first, and jobs with the same period come together, to share a fold. Among those it's scrambled,
// since each job that takes the lead costs a search, and in a fleet that was added from the
// lightest up, every job would.
fn trying_order(placements: [Placement]) -> List<Int> {
  claim every at in result { 0 <= at < placements.size }
  claim every at in 0..placements.size { result.has(at) }

  keys = List.filled_by(placements.size, at => (placements[at].job.period, scrambled(at)))
  keys.sorted_indexes((a, b) => a < b)
}

// This is Fibonacci hashing.
fn scrambled(position: Size) -> u64 { u64(position) *% 0x9e37_79b9_7f4a_7c15 }
