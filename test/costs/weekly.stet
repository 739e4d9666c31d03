// Plans ten moves for a thousand jobs over a week of seconds. Each time is compared with that of
// adding the jobs, so that a slow machine doesn't decide it. A search for every job at every step
// would take over ten times as long as adding them.
import random
import stagger { Job, Schedule }
import ../support/checks { check, in_time, time_of }

const week = 604_800

// Returns how many moves there were.
fn plan_and_move(edit schedule: Schedule, adding: Duration) -> Int {
  plan = in_time(adding * 5, "a plan over a week", () => schedule.plan_moves(10))
  for move in plan {
    schedule.move(move.name, move.to)
    check(schedule.peak().load == move.peak, "moving {move.name} gives a peak of {move.peak}")
  }

  plan.size
}

// The load is nearly flat, so most jobs run at some tick of the peak, and few can do better.
pub fn planning_a_flat_fleet_keeps_pace_with_adding() {
  periods = [60, 300, 900, 3_600, 21_600, 86_400, week]
  var rng = random.new(1), schedule = Schedule.new()
  jobs = List.filled_by(1_000, index => {
    period = periods[rng.below(periods.size)]
    Job("job {index}", period, 1 + rng.below(period), load: 1 + rng.below(9))
  })

  adding = time_of(() => { _ = schedule.add_all(jobs) })
  check(plan_and_move(edit schedule, adding) == 9, "nine moves lower a flat fleet's peak")
}

// Every job is weekly and starts at 0, and each is a better one to move than those before it.
pub fn changing_a_piled_fleet_keeps_pace_with_adding() {
  jobs = List.filled_by(1_000, index => Job("job {index}", week, 600, load: 1 + index))
  var schedule = Schedule.new()
  adding = time_of(() => {
    for job in jobs { _ = schedule.add(job) }
  })

  moving = time_of(() => {
    for job in jobs { schedule.move(job.name, 0) }
  })

  check(moving < adding * 2, "moving, at {moving}, is about as quick as adding, at {adding}")
  check(plan_and_move(edit schedule, adding) == 10, "a pile takes all ten moves")
  check(schedule.peak().load == 990 * 991 / 2, "the ten heaviest jobs have left the pile")

  updating = time_of(() => {
    for job in jobs { schedule.update(Job(job.name, week, 1_200)) }
  })

  check(updating < adding * 2, "updating, at {updating}, is about as quick as adding, at {adding}")
}
