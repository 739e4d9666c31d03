// Why trying the jobs one at a time, behind a screen, finds a plan's next move.

part of stagger

proof fn has_loads_after(schedule: Schedule, at: Int, to: Int, loads: [Int]) {
  require 0 <= at < schedule.placements.size, schedule.placements[at].job.permits(to)
  require screen.is_moved(
    schedule.profile.loads,
    schedule.placements[at].job,
    schedule.placements[at].offset,
    to,
    loads,
  )

  claim loads == loads_of(
    with_move(schedule.placements, schedule.placements[at].job.name, to),
    schedule.cycle(),
  )

  move_changes_one_job(schedule, at, to)
}

// Whether this is a job's own move and the better score that it leaves, or else there's no move yet
// and this is the present score.
spec fn is_lead(placements: [Placement], cycle: Int, lead: Lead) -> Bool {
  if lead.move is some(move) {
    is_own_move(placements, cycle, move)
      and (lead.score.peak, lead.score.ticks) == score_after(placements, cycle, move.name, move.to)
      and (lead.score.peak, lead.score.ticks) < score_of(placements, cycle)
  } else {
    (lead.score.peak, lead.score.ticks) == score_of(placements, cycle)
  }
}

// Whether the move of the job at this position doesn't beat the lead.
spec fn stays_behind(placements: [Placement], cycle: Int, at: Int, lead: Lead) -> Bool {
  placed = placements.get(at) else return false
  every offset in 0..placed.job.period {
    if would_get(placements, cycle, at, offset) {
      not takes_lead(score_after(placements, cycle, placed.job.name, offset), placed.job.name, lead)
    }
  }
}

spec fn takes_lead(own: (Int, Int), name: Str, lead: Lead) -> Bool {
  own < (lead.score.peak, lead.score.ticks)
    or (own == (lead.score.peak, lead.score.ticks) and lead.move is some(move) and name < move.name)
}

// No move of such a job changes the loads.
proof fn inert_job_stays_behind(schedule: Schedule, at: Int, lead: Lead) {
  require 0 <= at < schedule.placements.size
  require schedule.placements[at].job.load == 0 or not schedule.placements[at].job.needs_search()
  require is_lead(schedule.placements, schedule.cycle(), lead)
  claim stays_behind(schedule.placements, schedule.cycle(), at, lead)

  spec job = schedule.placements[at].job
  profile_has_loads(schedule)
  prove every offset in 0..job.period {
    if job.permits(offset) {
      loads_of(with_move(schedule.placements, job.name, offset), schedule.cycle())
        == schedule.profile.loads
    }
  } by {
    move_changes_one_job(schedule, at, offset)
    inert_job_makes_one_load(job, schedule.placements[at].offset, offset)
  }
}

proof fn inert_job_makes_one_load(job: Job, offset: Int, other: Int) {
  require job.load == 0 or not job.needs_search(), job.permits(offset), job.permits(other)
  claim every tick: Int { job.exact_load(offset, tick) == job.exact_load(other, tick) } by {
    jobs.load_is_steady_plus_burst(job, offset, tick)
  }
}

proof fn screened_job_stays_behind(
  schedule: Schedule,
  at: Int,
  lead: Lead,
  fold: Fold,
  goal: Score,
) {
  require 0 <= at < schedule.placements.size, schedule.placements[at].job.load > 0
  require fold.loads == schedule.profile.loads, fold.period() == schedule.placements[at].job.period
  require goal.peak == lead.score.peak, goal.ticks >= 0
  require goal.ticks
    == lead.score.ticks
      - if lead.move is some(move) and schedule.placements[at].job.name < move.name { 0 } else { 1 }
  require every offset in 0..schedule.placements[at].job.period {
    if schedule.placements[at].job.permits(offset) {
      screen.spending(
        fold,
        schedule.placements[at].job,
        schedule.placements[at].offset,
        offset,
        goal,
      ) > goal.ticks
    }
  }

  claim stays_behind(schedule.placements, schedule.cycle(), at, lead)

  spec job = schedule.placements[at].job
  prove every offset in 0..job.period {
    if job.permits(offset) {
      score_after(schedule.placements, schedule.cycle(), job.name, offset) > (goal.peak, goal.ticks)
    }
  } by {
    move_changes_one_job(schedule, at, offset)
    screen.good_move_keeps_to_budget(
      fold,
      schedule.profile.loads,
      job,
      schedule.placements[at].offset,
      offset,
      loads_of(with_move(schedule.placements, job.name, offset), schedule.cycle()),
      goal,
    )
  }
}

proof fn lead_is_next_move(placements: [Placement], cycle: Int, lead: Lead) {
  require is_lead(placements, cycle, lead)
  require every at in 0..placements.size { stays_behind(placements, cycle, at, lead) }
  claim if lead.move is some(move) {
    is_next_move(placements, cycle, move)
  } else {
    has_no_next_move(placements, cycle)
  }
}

internal proof fn next_move_is_sound(placements: [Placement], cycle: Int, move: Move) {
  require is_next_move(placements, cycle, move)
  claim any placed in placements {
    placed.job.name == move.name and placed.offset == move.from and placed.job.permits(move.to)
  }

  claim move.peak == peak_of(with_move(placements, move.name, move.to), cycle)
  claim move.peak <= peak_of(placements, cycle)
}
