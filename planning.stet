// Plans a few moves that lower a schedule's peak.

part of stagger

// The job with this name goes from one offset to another, which leaves this peak load.
pub data Move { name: Text, from: Int, to: Int, peak: Int }

// Returns at most `max_moves` moves, to be made in order, and doesn't make them. Each is the best
// after those before it, and the last one lowers the peak.
pub fn Schedule.plan_moves(self, max_moves: Int) -> List<Move> {
  claim is_plan(@placements, @cycle(), max_moves, result)
  claim result.size <= max(max_moves, 0) and are_steps(@placements, @cycle(), result)
  claim if result.last() is some(last) { last.peak < peak_of(@placements, @cycle()) }

  proof profile_has_loads(self)
  spec cycle = @cycle()
  spec start = peak_of(@placements, cycle)

  // This saves going over the whole cycle for the pinned peak and the trial's copy.
  if max_moves <= 0 { return [] }

  // Once the peak is down to this, any more steps would only be dropped.
  lowest = @pinned_peak()

  // The steps are made on a copy. The first `worthwhile` end with the last that lowered the peak.
  var trial = copy self, moves = List<Move>(), peak = @profile.score().peak, worthwhile = 0
  while moves.size < max_moves and peak > lowest {
    invariant trial.placements == after_moves(@placements, moves) and trial.cycle() == cycle
    invariant peak == peak_of(trial.placements, cycle) == peak_after(moves, moves.size, start)
    invariant 0 <= worthwhile <= moves.size
      and is_worthwhile_part(moves[..worthwhile], moves, start)
    invariant peak <= start and (worthwhile == 0 or moves[worthwhile - 1].peak < start)
    invariant is_held_at(trial.placements, cycle, lowest)

    move = trial.next_move() else break
    spec before = trial.placements
    proof next_move_is_sound(before, cycle, move)
    proof step_is_held(before, cycle, lowest, move)
    trial.move(move.name, move.to) catch _ { panic("a planned move is permitted") }
    moves.push(move)
    if move.peak < peak {
      peak = move.peak
      worthwhile = moves.size
    }
  }

  proof later_steps_are_dropped(@placements, cycle, max_moves, moves, moves[..worthwhile], lowest)
  copy moves[..worthwhile]
}

// The best move of the jobs that have been tried, and the score that it leaves. Until some move
// betters the present score, there's no move, and this has that score.
data Lead { move: Move?, score: Score } where score.ticks >= 1

// Of the moves that take a job to where it would be added now, returns the one that leaves the best
// score, and then has the first name. It's none if no such move betters the score.
fn Schedule.next_move(self) -> Move? {
  claim if result is some(move) {
    is_next_move(@placements, @cycle(), move)
  } else {
    has_no_next_move(@placements, @cycle())
  }

  proof profile_has_loads(self)
  spec cycle = @cycle()
  order = trying_order(@placements)
  periods = order.map(at => @placements[at].job.period)
  frequent = Fold(@profile, frequent_cycle(periods, @cycle()))
  var lead = Lead { move: none, score: frequent.score() }

  // The fold is kept from job to job until the period changes. It starts as the smallest that there
  // is, and the first job replaces it, since one with a period of 1 is pinned and never tried.
  var fold = frequent.narrowed(1)
  for done, at in order {
    // The lead is a real move, if there's one yet, and no job that was tried beats it.
    invariant fold.loads == @profile.loads and is_lead(@placements, cycle, lead)
    invariant every tried in order[..done] { stays_behind(@placements, cycle, tried, lead) }

    // Such a job makes the same load wherever it goes.
    job = @placements[at].job
    if job.load == 0 or not job.needs_search() {
      proof inert_job_stays_behind(self, at, lead)
      continue
    }

    proof profile_includes_job(self, at)
    if fold.period() != job.period { fold = @fold_onto(job.period, frequent) }
    if @challenge(lead, at, edit fold) is some(better) { lead = better }
    prove stays_behind(@placements, cycle, at, lead)
  }

  proof lead_is_next_move(@placements, cycle, lead)
  lead.move
}

// Folds the profile onto a period. Narrowing the frequent fold saves a pass over the whole cycle.
fn Schedule.fold_onto(self, period: Ticks, frequent: Fold) -> Fold {
  require period <= @cycle(), @cycle() % period == 0
  claim result.period() == period
  claim if frequent.loads == @profile.loads { result.loads == @profile.loads }

  if frequent.period() % period == 0 { frequent.narrowed(period) } else { Fold(@profile, period) }
}

// Returns the new lead if the move of the job at this position takes it. The fold has that job's
// period, and is left as it was.
fn Schedule.challenge(self, lead: Lead, at: Int, edit fold: Fold) -> Lead? {
  require 0 <= at < @placements.size, @placements[at].job.load > 0
  require fold.period() == @placements[at].job.period
  require lead.score.peak >= 0, lead.score.ticks <= @cycle()
  proved require fold.loads == @profile.loads
  claim fold.loads == @profile.loads
  claim if result is some(better) {
    score = (better.score.peak, better.score.ticks)
    better.move is some(move)
      and is_own_move(@placements, @cycle(), move)
      and score == score_after(@placements, @cycle(), move.name, move.to)
      and takes_lead(score, move.name, lead)
      and stays_behind(@placements, @cycle(), at, better)
  } else {
    stays_behind(@placements, @cycle(), at, lead)
  }

  Placement { job, offset: from } = @placements[at]
  goal = lead.goal_for(job.name)
  if not screen.could_reach(fold, job, from, goal) {
    proof screened_job_stays_behind(self, at, lead, fold, goal)
    return none
  }

  (to, score) = @try_move(at, edit fold)
  if score > goal { return none }
  Lead { move: Move { name: job.name, from, to, peak: score.peak }, score }
}

// The worst score with which the job with this name would take the lead. A tie is enough if its
// name comes before the leader's. Otherwise it has to do better, and the least that it can do
// better by is one tick fewer at the same peak.
fn Lead.goal_for(self, name: Str) -> Score {
  wins_tie = @move is some(move) and name < move.name
  if wins_tie { @score } else { Score { peak: @score.peak, ticks: @score.ticks - 1 } }
}

// Returns the offset that the job at this position would get if it were added to all the others,
// and the score that it would leave there. The move is undone, so the next job can use the fold.
fn Schedule.try_move(self, at: Int, edit fold: Fold) -> (Int, Score) {
  require 0 <= at < @placements.size, fold.period() == @placements[at].job.period
  proved require fold.loads == @profile.loads
  claim fold.loads == @profile.loads and would_get(@placements, @cycle(), at, result.0)
  claim (result.1.peak, result.1.ticks)
    == score_after(@placements, @cycle(), @placements[at].job.name, result.0)

  proof profile_includes_job(self, at)
  Placement { job, offset: from } = @placements[at]
  fold.remove(job, from)
  proof has_loads_without(self, at, fold.loads)
  to = fold.best_offset(job)
  prove every tick, load in fold.loads {
    load + job.exact_load(to, tick) <= @profile.total_height
  } by {
    jobs.height_is_highest_load(job, to, tick)
  }

  fold.add(job, to)
  proof has_loads_after(self, at, to, fold.loads)
  score = fold.score()
  fold.remove(job, to)
  fold.add(job, from)
  (to, score)
}

// Given the jobs' periods from the shortest up, returns a short cycle that covers as many of them
// as it's worth. The jobs with one period share a fold, so each period makes just one pass over it.
fn frequent_cycle(take periods: List<Ticks>, whole: CycleLimit) -> Ticks {
  claim result <= whole and whole % result == 0

  periods.dedup()
  var cycle: Ticks = 1
  for done, period in periods {
    cycle = short_cycle_with(cycle, period, passes: done + 1, whole) else break
  }

  cycle
}

// Returns the jobs' positions, in an order that only matters for speed. The shortest periods come
// first, and jobs with the same period come together, to share a fold. Among those it's scrambled,
// since each job that takes the lead costs a search, and in a fleet that was added from the
// lightest up, every job would.
fn trying_order(placements: [Placement]) -> List<Int> {
  claim every at in result { 0 <= at < placements.size }
  claim every at in 0..placements.size { result.has(at) }

  keys = List.filled_by(placements.size, at => (placements[at].job.period, scrambled(at)))
  keys.sorted_indexes((a, b) => a < b)
}

// This is Fibonacci hashing.
fn scrambled(position: Size) -> u64 { u64(position) *% 0x9e37_79b9_7f4a_7c15 }

// The peak that the pinned jobs make by themselves. No move can go below it.
fn Schedule.pinned_peak(self) -> Int {
  claim is_held_at(@placements, @cycle(), result)

  var pinned = @placements.filter(placed => placed.job.is_pinned())
  pinned.sort_by(placed => placed.job.period)

  // The jobs with each period share one pass over the cycle.
  by_period = pinned.chunks_by(placed => placed.job.period)
  proof periods_make_pinned_load(self, pinned, by_period)
  var profile = Profile.new()
  cycle = cycle_of(pinned, @cycle())
  profile.stretch_to(cycle)
  for done, same_period in by_period {
    invariant profile.total_height == by_period[..done].sum(one => total_height_of(one))
    invariant every tick: Int {
      profile.load_at(tick) == by_period[..done].sum(one => combined_load(one, tick))
    }

    prove repeat_after(pinned, cycle) and repeat_after(same_period, same_period[0].job.period)
    prove by_period[..done + 1].sum(one => total_height_of(one))
      <= by_period.sum(one => total_height_of(one))
    profile.merge(profile_of(same_period, same_period[0].job.period))
  }

  tick = profile.peak_tick()
  prove pinned_load(@placements, tick) == profile.load_at(tick)
  profile.load_at(tick)
}
