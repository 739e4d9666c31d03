import stagger { Job, Move, Schedule }
import ../support/checks { check, in_time, time_of }

const week = 604_800

// Each pair could be parted in a step of its own, but that would never lower the peak.
pub fn plan_stops_at_the_pinned_peak() {
  pairs = List.filled_by(300, index => Job("j{index}", week, 600))
  pinned = [
    Job("p", week, 60, 1, :fixed(600_000)),
    Job("q", week, 60, 1, :between(600_000, 600_000)),
  ]

  var schedule = Schedule.new()
  adding = time_of(() => { _ = schedule.add_all(pairs + pinned) })
  for index, job in pairs { schedule.move(job.name, index / 2 * 600) }
  check(schedule.peak().load == 2, "the peak is 2")
  at_once = in_time(adding, "a plan under a pinned peak", () => schedule.plan_moves(1_000))
  check(at_once.is_empty(), "nothing lowers it")

  schedule.move("j2", 0)
  check(schedule.peak().load == 3, "the peak is 3")
  plan = in_time(adding, "a plan down to a pinned peak", () => schedule.plan_moves(1_000))
  check(plan == [Move { name: "j0", from: 0, to: 90_000, peak: 2 }], "one move lowers it")
}
