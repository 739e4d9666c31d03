// Fleets of frequent jobs, with a rare one that makes the cycle thousands of times as long.
import stagger { Job, Move, Offsets, Schedule }
import ./timing { check, in_time, time_of }

const ninety_days = 7_776_000

fn audit(offsets: Offsets = :anywhere) -> Job { Job("audit", ninety_days, 600, 1, offsets) }

// The time of one search over the whole cycle, which is about a quarter of a second.
fn search_time() -> Duration {
  var schedule = Schedule.new()
  time_of(() => { _ = schedule.add(audit()) })
}

fn move(name: Str, from: Int, to: Int, peak: Int) -> Move { Move { name, from, to, peak } }

pub fn plan_with_six_moves() {
  syncs = List.filled_by(900, index => Job("sync{index}", 900, 420))
  reports = List.filled_by(100, index => Job("report{index}", 3_600, 300, 10, :between(0, 900)))
  var schedule = Schedule.new()
  _ = schedule.add_all(syncs + reports + [audit()])
  check(schedule.peak().load == 691, "the peak is 691")

  plan = in_time(search_time() * 30, "a plan of six moves", () => schedule.plan_moves(10))
  expected = [
    move("report1", 300, 0, 691),
    move("report10", 600, 900, 681),
    move("report13", 300, 0, 681),
    move("report14", 600, 900, 671),
    move("report17", 300, 0, 671),
    move("report18", 600, 900, 661),
  ]

  check(plan == expected, "six reports move")
}

pub fn plan_with_no_moves() {
  heavy = List.filled_by(500, index => Job("a{index}", 3_600, 20, 10))
  light = List.filled_by(500, index => Job("b{index}", 600, 180))
  var schedule = Schedule.new()
  _ = schedule.add_all(heavy + light + [audit()])
  check(schedule.peak().load == 181, "the peak is 181")

  plan = in_time(search_time() * 30, "an empty plan", () => schedule.plan_moves(10))
  check(plan.is_empty(), "no job moves")
}
