// Updating a job where it stands.
import stagger {
  ChangeRefusal, Job, Move, Peak, Placement, Refusal, Schedule, Share, UpdateReason, UpdateRefusal,
}

fn at(job: Job, offset: Int) -> Placement { Placement { job, offset } }

fn share(name: Str, load: Int) -> Share { Share { name, load } }

test "an updated job stays where it is, though the peak rises and another offset would be better" {
  var schedule = Schedule.new()
  mail = Job("mail", 60, 5, 3)
  expect schedule.add_all([Job("backup", 60, 10, 5), mail]) == [0, 10]
  expect schedule.peak().load == 5

  longer = Job("backup", 60, 20, 5)
  schedule.update(longer)
  expect schedule.placements == [at(longer, 0), at(mail, 10)]
  expect schedule.peak() == Peak { load: 8, tick: 10, jobs: [share("backup", 5), share("mail", 3)] }
  expect schedule.plan_moves(5) == [Move { name: "backup", from: 0, to: 15, peak: 5 }]

  schedule.update(Job("backup", 60, 4, 2))
  expect schedule.load_at(3) == 2 and schedule.load_at(4) == 0
  expect schedule.peak() == Peak { load: 3, tick: 10, jobs: [share("mail", 3)] }
}

test "the cycle grows and shrinks with an updated period" {
  var schedule = Schedule.new()
  expect schedule.add_all([Job("a", 4, 1, 2), Job("b", 4, 1, 1)]) == [0, 1]

  schedule.update(Job("b", 3, 1, 1))
  expect schedule.offset_of("b") == 1 and schedule.cycle() == 12
  expect schedule.peak() == Peak { load: 3, tick: 4, jobs: [share("a", 2), share("b", 1)] }

  schedule.update(Job("b", 2, 1, 1))
  expect schedule.cycle() == 4 and schedule.load_at(3) == 1
  expect schedule.peak() == Peak { load: 2, tick: 0, jobs: [share("a", 2)] }
}

test "plans and moves go by the updated offsets" {
  var schedule = Schedule.new()
  pinned = Job("y", 12, 3, 2, :fixed(0))
  _ = schedule.add_all([Job("x", 12, 3, 4, :fixed(0)), pinned])
  expect schedule.peak().load == 6 and schedule.plan_moves(3).is_empty()

  schedule.update(Job("y", 12, 3, 2, :between(10, 5)))
  expect schedule.offset_of("y") == 0 and schedule.placements[1].job.offsets == :between(10, 5)
  expect schedule.peak().load == 6
  expect schedule.plan_moves(3) == [Move { name: "y", from: 0, to: 3, peak: 4 }]
  expect schedule.move("y", 11) succeeds

  schedule.update(Job("y", 12, 3, 2, :fixed(11)))
  expect schedule.move("y", 0) fails ChangeRefusal { name: "y", reason: :offset_not_permitted(0) }
}

fn overlapping_sync() -> Schedule {
  var schedule = Schedule.new()
  _ = schedule.add(Job("sync", 10, 4, 3))
  schedule.move("sync", 8)
  schedule.update(Job("sync", 10, 13, 3))
  schedule
}

test "an updated job's runs may overlap, and later jobs steer round them" {
  var schedule = overlapping_sync()
  expect [0, 8, 1, 7].map(tick => schedule.load_at(tick)) == [6, 6, 3, 3]
  expect schedule.peak() == Peak { load: 6, tick: 0, jobs: [share("sync", 6)] }
  expect schedule.add(Job("ping", 10, 2, 1)) == 1
}

test "an update never adds a job, and one to the same description changes nothing" {
  var schedule = overlapping_sync()
  sync = Job("sync", 10, 13, 3)
  ping = Job("ping", 10, 2, 1)
  _ = schedule.add(ping)
  before = schedule

  ghost = Job("ghost", 10, 1, 1)
  expect schedule.update(ghost) fails UpdateRefusal { name: "ghost", reason: :unknown_name }
  schedule.update(sync)
  expect schedule == before and schedule.placements == [at(sync, 8), at(ping, 1)]
  expect schedule.peak() == Peak { load: 6, tick: 0, jobs: [share("sync", 6)] }

  schedule.remove("ping")
  expect schedule.update(ping) fails UpdateRefusal { name: "ping", reason: :unknown_name }
}

fn report_at_45() -> Schedule {
  var schedule = Schedule.new(max_cycle: 100)
  _ = schedule.add_all([Job("first", 4, 1, 3), Job("report", 60, 5, 2), Job("last", 5, 1, 1)])
  schedule.move("report", 45)
  schedule
}

test "an update that would break a rule is refused, and changes nothing" {
  var schedule = report_at_45()
  (job, reason) = each(
    (Job("report", 30, 5), UpdateReason.offset_not_permitted(45)),
    (Job("report", 60, 5, 1, :between(46, 44)), UpdateReason.offset_not_permitted(45)),
    (Job("report", 60, 5, 1, :one_of([44, 46])), UpdateReason.offset_not_permitted(45)),
    (Job("report", 60, 5, 1, :fixed(0)), UpdateReason.offset_not_permitted(45)),
    // One of these is only too long with the job before it, and one with the job after it.
    (Job("report", 70, 5), UpdateReason.cycle_too_long(100)),
    (Job("report", 48, 5), UpdateReason.cycle_too_long(100)),
    (Job("report", Int.max_value(), 5), UpdateReason.cycle_too_long(100)),
    (Job("report", 100, 5, Int.max_value() - 3), UpdateReason.total_load_too_large),
    (Job("report", 60, 61, Int.max_value() / 2), UpdateReason.total_load_too_large),
    // Of several reasons, it gets the first.
    (Job("report", 45, 5, Int.max_value()), UpdateReason.offset_not_permitted(45)),
    (Job("report", 46, 5, Int.max_value()), UpdateReason.cycle_too_long(100)),
  )

  expect schedule.update(job) fails UpdateRefusal { name: "report", reason }
  expect schedule == report_at_45()
}

test "the old description counts toward neither limit" {
  var schedule = report_at_45()
  schedule.update(Job("report", 100, 20, load: Int.max_value() - 4))
  expect schedule.cycle() == 100 and schedule.peak().load == Int.max_value()

  next = Job("next", 2, 1)
  expect schedule.add(next) fails Refusal { name: "next", reason: :total_load_too_large }
  schedule.update(Job("report", 60, 5, 2))
  expect schedule == report_at_45()
  expect schedule.add(next) succeeds
}

test "a job reaches a description that rules out its offset by way of one that permits both" {
  var schedule = report_at_45()
  schedule.update(Job("report", 60, 5, 2, :fixed(45)))

  wanted = Job("report", 30, 5, 2, :fixed(15))
  schedule.update(Job("report", 60, 5, 2, :anywhere))
  schedule.move("report", 15)
  schedule.update(wanted)
  expect schedule.placements[1] == at(wanted, 15)
}

test "a refused update's message names the job and the reason" {
  (reason, words) = each(
    (UpdateReason.unknown_name, "no job has that name"),
    (UpdateReason.offset_not_permitted(45), "it would no longer permit its present offset, 45"),
    (UpdateReason.cycle_too_long(9), "the common cycle would be longer than max_cycle, 9 ticks"),
    (
      UpdateReason.total_load_too_large,
      "the loads of all the jobs wouldn't fit in an Int together",
    ),
  )

  refusal = UpdateRefusal { name: "sync", reason }
  expect "{refusal}" == `can't update job "sync": ` + words
}
