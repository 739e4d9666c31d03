// Fleets of frequent jobs, with a rare one that makes the cycle thousands of times as long.
import random
import stagger { Job, Move, Offsets, Schedule }
import ./timing { check, in_time, time_of }

const ninety_days = 7_776_000

fn audit(offsets: Offsets = :anywhere) -> Job { Job("audit", ninety_days, 600, 1, offsets) }

// The time of one search over the whole cycle, which is about a quarter of a second.
fn search_time() -> Duration {
  var schedule = Schedule.new()
  time_of(() => { _ = schedule.add(audit()) })
}

fn move(name: Str, from: Int, to: Int, peak: Int) -> Move { Move { name, from, to, peak } }

pub fn plan_with_six_moves() {
  syncs = List.filled_by(900, index => Job("sync{index}", 900, 420))
  reports = List.filled_by(100, index => Job("report{index}", 3_600, 300, 10, :between(0, 900)))
  var schedule = Schedule.new()
  _ = schedule.add_all(syncs + reports + [audit()])
  check(schedule.peak().load == 691, "the peak is 691")

  plan = in_time(search_time() * 30, "a plan of six moves", () => schedule.plan_moves(10))
  expected = [
    move("report1", 300, 0, 691),
    move("report10", 600, 900, 681),
    move("report13", 300, 0, 681),
    move("report14", 600, 900, 671),
    move("report17", 300, 0, 671),
    move("report18", 600, 900, 661),
  ]

  check(plan == expected, "six reports move")
}

pub fn plan_with_no_moves() {
  heavy = List.filled_by(500, index => Job("a{index}", 3_600, 20, 10))
  light = List.filled_by(500, index => Job("b{index}", 600, 180))
  var schedule = Schedule.new()
  _ = schedule.add_all(heavy + light + [audit()])
  check(schedule.peak().load == 181, "the peak is 181")

  plan = in_time(search_time() * 30, "an empty plan", () => schedule.plan_moves(10))
  check(plan.is_empty(), "no job moves")
}

// A thousand jobs of a few kinds, or of so many that every factor of an hour is some job's period.
fn frequent_jobs(edit rng: random.Rng, kind_count: Int) -> List<Job> {
  periods = List.filled_by(3_600, index => index + 1).filter(period => 3_600 % period == 0)
  kinds = List.filled_by(kind_count, _ => {
    period = periods[rng.below(periods.size)]
    offsets: Offsets = if rng.below(2) == 0 { :anywhere } else { :between(0, period / 4) }
    Job("kind", period, 1 + rng.below(period), 1 + rng.below(10), offsets)
  })

  List.filled_by(1_000, index => {
    kind = kinds[index % kind_count]
    Job("job {index}", kind.period, kind.duration, kind.load, kind.offsets)
  })
}

// However many jobs could move, and however many periods they have, a step goes over the long cycle
// just a few times.
pub fn plans_for_drawn_fleets() {
  var rng = random.new(1)
  limit = search_time() * 10
  for kind_count in [2, 3, 5, 10, 30, 1_000] {
    var schedule = Schedule.new()
    _ = schedule.add_all(frequent_jobs(edit rng, kind_count))
    _ = schedule.add(audit(if rng.below(2) == 0 { :anywhere } else { :fixed(0) }))
    _ = in_time(limit, "three steps for {kind_count} kinds of job", () => schedule.plan_moves(3))
  }
}
