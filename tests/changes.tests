// Moving and removing jobs.
import stagger { ChangeReason, ChangeRefusal, Job, Peak, Refusal, Schedule, Share }

fn places(schedule: Schedule) -> List<Text> {
  schedule.placements.map(placed => "{placed.job.name} at {placed.offset}")
}

fn night_and_pin() -> Schedule {
  var schedule = Schedule.new()
  batch = [Job("night", 24, 2, 3, :between(22, 2)), Job("pin", 24, 1, 1, :fixed(5))]
  expect schedule.add_all(batch) == [0, 5]
  schedule
}

test "a move to an offset that isn't permitted is refused, and changes nothing" {
  var schedule = night_and_pin()
  (name, offset) = each(
    ("night", 3),
    ("night", 24),
    ("night", -1),
    ("night", Int.min_value()),
    ("night", Int.max_value()),
    ("pin", 6),
  )

  reason = ChangeReason.offset_not_permitted(offset)
  expect schedule.move(name, offset) fails ChangeRefusal { name, reason }
  expect schedule == night_and_pin()
}

test "an unknown name is refused, and changes nothing" {
  var schedule = night_and_pin()
  expect schedule.move("ghost", 0) fails ChangeRefusal { name: "ghost", reason: :unknown_name }
  expect schedule.remove("ghost") fails ChangeRefusal { name: "ghost", reason: :unknown_name }
  expect schedule == night_and_pin()
}

test "a job may be moved to where it is" {
  var schedule = night_and_pin()
  schedule.move("pin", 5)
  expect schedule == night_and_pin()
}

test "a moved job keeps its position and its offsets, and later jobs steer round it" {
  var schedule = night_and_pin()
  schedule.move("night", 23)
  expect schedule.load_at(0) == 3 and schedule.load_at(1) == 0
  expect schedule.add(Job("late", 24, 1, 1, :between(23, 1))) == 1
  expect places(schedule) == ["pin at 5", "night at 23", "late at 1"]
  expect schedule.placements[1].job.offsets == :between(22, 2)
}

test "a move may raise the peak, even to the largest Int" {
  var schedule = Schedule.new()
  rest = Int.max_value() - 1
  expect schedule.add_all([Job("a", 4, 1, load: rest), Job("b", 4, 1)]) == [0, 1]
  schedule.move("a", 1)
  shares: List<Share> = [Share { name: "a", load: rest }, Share { name: "b", load: 1 }]
  expect schedule.peak() == Peak { load: Int.max_value(), tick: 1, jobs: shares }
}

test "a removed job gives up its load, its name and its part in the cycle" {
  var schedule = Schedule.new(max_cycle: 30)
  jobs = [Job("a", 4, 1, 2), Job("b", 7, 1, 5), Job("c", 4, 1, 1)]
  expect [schedule.add(jobs[0]), schedule.add(jobs[1]), schedule.add(jobs[2])] == [0, 0, 1]
  expect schedule.cycle() == 28
  expect schedule.add(Job("d", 5, 1, 1)) fails Refusal { name: "d", reason: :cycle_too_long(30) }

  schedule.remove("b")
  expect schedule.offset_of("a") == 0 and schedule.offset_of("c") == 1
  expect schedule.offset_of("b") is none and schedule.cycle() == 4
  expect schedule.peak() == Peak { load: 2, tick: 0, jobs: [Share { name: "a", load: 2 }] }

  expect schedule.add(Job("b", 5, 1, 1)) == 0
  expect places(schedule) == ["a at 0", "c at 1", "b at 0"] and schedule.cycle() == 20
  shares: List<Share> = [Share { name: "a", load: 2 }, Share { name: "b", load: 1 }]
  expect schedule.peak() == Peak { load: 3, tick: 0, jobs: shares }

  for name in ["a", "b", "c"] { schedule.remove(name) }
  expect schedule.cycle() == 1 and schedule.peak() == Peak { load: 0, tick: 0, jobs: [] }
  expect schedule.plan_moves(3).is_empty()
  expect schedule == Schedule.new(max_cycle: 30)
}

test "a removed job leaves room for as much load again" {
  var schedule = Schedule.new()
  _ = schedule.add(Job("huge", 2, 3, load: Int.max_value() / 2))
  next = Job("next", 3, 1, load: Int.max_value())
  expect schedule.add(next) fails Refusal { name: "next", reason: :total_load_too_large }
  schedule.remove("huge")
  expect schedule.add(next) == 0
}

test "a refused change's message names the job and the reason" {
  (reason, words) = each(
    (ChangeReason.unknown_name, "no job has that name"),
    (ChangeReason.offset_not_permitted(-1), "it doesn't permit offset -1"),
  )

  refusal = ChangeRefusal { name: "sync", reason }
  expect "{refusal}" == `can't change job "sync": ` + words
}

test "the empty name works in every call" {
  var schedule = Schedule.new()
  expect schedule.add_all([Job("", 6, 2, 3), Job("b", 6, 2, 3)]) == [0, 2]

  schedule.move("", 2)
  expect schedule.offset_of("") == 2 and schedule.peak().load == 6 and schedule.peak().tick == 2

  schedule.update(Job("", 12, 1, 5))
  expect schedule.cycle() == 12 and schedule.peak().load == 8 and schedule.peak().tick == 2

  schedule.remove("")
  expect places(schedule) == ["b at 2"] and schedule.cycle() == 6
  expect schedule.peak() == Peak { load: 3, tick: 2, jobs: [Share { name: "b", load: 3 }] }
}
