test "an empty schedule has no load" {
  schedule = Schedule.new()
  expect schedule.peak() == Peak { load: 0, tick: 0, jobs: [] }
  expect schedule.cycle() == 1 and schedule.offset_of("sync") is none
}

test "hourly jobs take turns" {
  var schedule = Schedule.new()
  offsets = ["a", "b", "c", "d"].map(name => schedule.add(Job(name, period: 60, duration: 15)))
  expect offsets == [0, 15, 30, 45]
  expect schedule.peak().load == 1 and schedule.offset_of("c") == 30
}

test "the peak may come late in the cycle, and names just the jobs that make load there" {
  var schedule = Schedule.new()
  _ = schedule.add(Job("a", period: 4, duration: 1, load: 2, offsets: :fixed(3)))
  _ = schedule.add(Job("b", period: 5, duration: 1, load: 3, offsets: :fixed(4)))
  _ = schedule.add(Job("elsewhere", period: 2, duration: 1))
  _ = schedule.add(Job("weightless", period: 1, duration: 1, load: 0))
  shares: List<Share> = [Share { name: "a", load: 2 }, Share { name: "b", load: 3 }]
  expect schedule.peak() == Peak { load: 5, tick: 19, jobs: shares }
  expect schedule.cycle() == 20
  expect schedule.load_at(each(-1, 39, 20_000_000_019)) == 5
}

test "jobs still spread out below a peak that they can't change" {
  var schedule = Schedule.new()
  _ = schedule.add(Job("huge", period: 10, duration: 1, load: 100))
  offsets = ["a", "b", "c"].map(name => schedule.add(Job(name, period: 10, duration: 3)))
  expect offsets == [1, 4, 7]
}

test "a cycle may be as long as the limit" {
  var schedule = Schedule.new(max_cycle: 30)
  for period in [6, 10, 15] { _ = schedule.add(Job("every {period}", period, duration: 1)) }
  expect schedule.cycle() == 30
}

test "a refused job changes nothing" {
  var schedule = Schedule.new(max_cycle: 29)
  _ = schedule.add(Job("a", period: 6, duration: 1, load: Int.max_value()))
  before = schedule
  expect schedule.add(Job("a", 3, 1, load: 0)) fails Refusal { name: "a", reason: :duplicate_name }
  expect schedule.add(Job("b", 12, 1)) fails Refusal { name: "b", reason: :total_load_too_large }
  expect schedule.add(
    Job("b", period: each(10, Int.max_value()), duration: 1, load: 0)
  ) fails Refusal { name: "b", reason: :cycle_too_long(29) }
  expect schedule == before
}

test "loads may add up to the largest Int" {
  var schedule = Schedule.new()
  _ = schedule.add(Job("a", period: 1, duration: 1, load: Int.max_value() - 1))
  _ = schedule.add(Job("b", period: 8, duration: 7))
  expect schedule.peak().load == Int.max_value()
}

test "a refusal's message names the job and the reason" {
  (reason, words) = each(
    (Reason.duplicate_name, "another job has that name"),
    (Reason.cycle_too_long(100), "the common cycle would be longer than max_cycle, 100 ticks"),
    (Reason.total_load_too_large, "the loads of all the jobs wouldn't fit in an Int together"),
  )

  refusal = Refusal { name: "sync", reason }
  expect "{refusal}" == `can't add job "sync": ` + words
}

test "a batch goes in with the most demanding first, and its offsets come back as listed" {
  var schedule = Schedule.new()
  offsets = schedule.add_all([
    Job("short", period: 20, duration: 1, load: 2),
    Job("long", period: 20, duration: 5, load: 2),
    Job("heavy", period: 20, duration: 2, load: 9),
    Job("frequent", period: 10, duration: 3, load: 2),
    Job("overlapping", period: 20, duration: 41, load: 1),
  ])

  expect schedule.placements.map(placed => placed.job.name)
    == ["heavy", "overlapping", "frequent", "long", "short"]
  expect offsets == [11, 6, 0, 3, 2]
}

test "a demanding job steers clear of a fixed one in the same batch" {
  var schedule = Schedule.new()
  heavy = Job("heavy", period: 10, duration: 2, load: 9)
  existing = Job("existing", period: 10, duration: 3, offsets: :fixed(0))
  expect schedule.add_all([heavy, existing]) == [3, 0]
}

test "a pinned job doesn't wait its turn" {
  var schedule = Schedule.new()
  heavy = Job("heavy", period: 10, duration: 2, load: 9)
  only_at_0 = Job("only at 0", 10, 3, load: 5, offsets: each(:one_of([0]), :between(0, 0)))
  expect schedule.add_all([heavy, only_at_0]) == [3, 0]
  expect schedule.peak().load == 9
}

fn big() -> Job { Job("big", period: 60, duration: 20, load: 5) }

fn billing(offsets: Offsets) -> Job { Job("billing", period: 60, duration: 10, load: 4, offsets) }

test "a pinned job is placed first, however that's written" {
  var schedule = Schedule.new()
  offsets: Offsets = each(:one_of([0]), :between(0, 0), :one_of([0, 0, 0]), :fixed(0))
  expect schedule.add_all([big(), billing(offsets)]) == [10, 0]
  expect schedule.peak() == Peak { load: 5, tick: 10, jobs: [Share { name: "big", load: 5 }] }
  expect schedule.placements.map(placed => placed.job.name) == ["billing", "big"]
  expect schedule.placements[0].job.offsets == offsets
}

test "a job with two permitted offsets waits its turn" {
  var schedule = Schedule.new()
  (offsets, chosen) = each(
    (Offsets.one_of([0, 1]), 0),
    (Offsets.one_of([0, 0, 1, 0]), 0),
    (Offsets.between(59, 0), 59),
  )

  expect schedule.add_all([big(), billing(offsets)]) == [0, chosen]
  expect schedule.peak().load == 9 and schedule.peak().tick == 0
}

test "pinned jobs go in order of demand, and a fixed one has no precedence" {
  var schedule = Schedule.new()
  offsets = schedule.add_all([
    Job("free", period: 12, duration: 3, load: 9),
    Job("a", period: 12, duration: 2, load: 1, offsets: :fixed(0)),
    Job("b", period: 12, duration: 2, load: 3, offsets: :one_of([2])),
    Job("c", period: 12, duration: 2, load: 2, offsets: :between(4, 4)),
    Job("base", period: 1, duration: 1, load: 4),
  ])

  expect offsets == [6, 0, 2, 4, 0]
  expect schedule.placements.map(placed => placed.job.name) == ["base", "b", "c", "a", "free"]
  shares: List<Share> = [Share { name: "base", load: 4 }, Share { name: "free", load: 9 }]
  expect schedule.peak() == Peak { load: 13, tick: 6, jobs: shares }
}

test "a refusal counts a pinned job as going first" {
  var schedule = Schedule.new(max_cycle: 10)
  batch = [Job("heavy", 4, 1, load: 9), Job("light", 3, 1, offsets: :one_of([0]))]
  expect schedule.add_all(batch) fails Refusal { name: "heavy", reason: :cycle_too_long(10) }
  expect schedule == Schedule.new(max_cycle: 10)
}

test "a pinned job doesn't move one that was added before it" {
  var schedule = Schedule.new()
  expect schedule.add(big()) == 0
  expect schedule.add(billing(:one_of([0]))) == 0
  expect schedule.offset_of("big") == 0 and schedule.peak().load == 9
}

test "a job leaves no room for those that come after it in the batch" {
  var schedule = Schedule.new()
  batch = [Job("a", 4, 1, load: 3), Job("b", 4, 1, load: 3), Job("c", 2, 1, load: 2)]
  expect schedule.add_all(batch) == [0, 1, 0]
  expect schedule.peak().load == 5
}

test "a batch with one refused job adds nothing" {
  var schedule = Schedule.new(max_cycle: 20)
  _ = schedule.add(Job("first", period: 2, duration: 1))
  before = schedule
  fine = Job("fine", period: 4, duration: 1, load: 9)
  expect schedule.add_all([fine, Job("odd", period: 7, duration: 1)]) fails Refusal {
    name: "odd",
    reason: :cycle_too_long(20),
  }

  expect schedule.add_all([fine, fine]) fails Refusal { name: "fine", reason: :duplicate_name }
  expect schedule.add_all([]).is_empty()
  expect schedule == before
}

test "a refused batch names the first job, in order of demand, that can't go in" {
  var schedule = Schedule.new(max_cycle: 20)
  _ = schedule.add(Job("first", period: 2, duration: 1))

  // Each of these pairs is refused, though either job would go in alone.
  (heavy, light, reason) = each(
    (Job("heavy", 7, 1, load: 2), Job("light", 5, 1), Reason.cycle_too_long(20)),
    (
      Job("heavy", 2, 1, load: Int.max_value() - 1),
      Job("light", 2, 1),
      Reason.total_load_too_large,
    ),
  )

  batch = each([heavy, light], [light, heavy])
  expect schedule.add_all(batch) fails Refusal { name: "light", reason }
  expect schedule.add_all([light, Job("first", 2, 1, load: 9)]) fails Refusal {
    name: "first",
    reason: :duplicate_name,
  }

  expect schedule.add_all([each(heavy, light)]) succeeds
}

test "the limit is 10,000,000 ticks unless the caller chooses one" {
  var schedule = Schedule.new()
  expect schedule.add(Job("long", 10_000_001, 1)) fails Refusal {
    name: "long",
    reason: :cycle_too_long(10_000_000),
  }
}

test "the caller may choose any limit from 1 to 1,000,000,000" {
  expect CycleLimit.of(each(-1, 0, 1_000_000_001)) is none

  limit = each(1, 1_000_000_000)
  var schedule = Schedule.new(limit)
  expect schedule.add(Job("short", 1, 1)) == 0
  expect schedule.add(Job("long", limit + 1, 1)) fails Refusal { reason: :cycle_too_long(_), .. }
}

test "a group ends before it would cost more than a pass over the whole cycle" {
  expect first_group([4, 6, 4], 240) == Group { size: 3, cycle: 12 }
  expect first_group(List.filled(30, Ticks(12)), 240) == Group { size: 20, cycle: 12 }
  expect first_group([4, 6, each(7, 60, 240, 480), 4], 240) == Group { size: 2, cycle: 12 }
  expect first_group(each([60, 4], [4, 60]), 240) is none
}

test "a plan's short cycle counts each period once, and stops at the first that's too long" {
  expect frequent_cycle(List.filled(30, Ticks(4)) + [6, 60], 240) == 12
  expect frequent_cycle([60], 240) == 1
}

test "a rare job can come between frequent ones of every sort" {
  var schedule = Schedule.new()
  offsets = schedule.add_all([
    Job("rare", 240, 10, 5, :between(230, 10)),
    Job("long", 6, 8, 4),
    Job("wrap", 12, 3, 3, :between(10, 1)),
    Job("pin", 4, 1, 1, :fixed(2)),
    Job("flat", 3, 3, 2, :one_of([2, 1])),
    Job("light", 12, 2, 1),
  ])

  expect offsets == [8, 0, 1, 2, 1, 4]
  expect schedule.placements.map(placed => placed.job.name)
    == ["pin", "long", "rare", "wrap", "flat", "light"]

  peak = schedule.peak()
  expect peak.load == 18 and peak.tick == 13
  expect peak.jobs.map(share => "{share.name} {share.load}")
    == ["long 8", "rare 5", "wrap 3", "flat 2"]

  schedule.remove("rare")
  expect schedule.cycle() == 12 and schedule.peak().load == 13 and schedule.peak().tick == 1
}

test "a job that could be refused for several reasons gets the first, alone or in a batch" {
  var schedule = Schedule.new(max_cycle: 10)
  _ = schedule.add(Job("a", 4, 1, load: Int.max_value()))
  (job, reason) = each(
    (Job("a", 7, 1), Reason.duplicate_name),
    (Job("b", 7, 1), Reason.cycle_too_long(10)),
    (Job("b", 2, 1), Reason.total_load_too_large),
  )

  refusal = Refusal { name: job.name, reason }
  expect schedule.add(job) fails refusal
  expect schedule.add_all([job]) fails refusal
}
