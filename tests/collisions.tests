import stagger { Collision, Job, Peak, Refusal, Schedule, Share, unavoidable_collisions }
import ./drawn { DrawnJobs, named }
import ./plain { always_meet }

test "each colliding pair is listed once, with its shared factor" {
  jobs = [Job("a", 30, 5), Job("b", 20, 6), Job("c", 60, 1), Job("d", 9, 1)]
  expect unavoidable_collisions(jobs) == [
    Collision { first: "a", second: "b", shared_factor: 10 },
    Collision { first: "a", second: "d", shared_factor: 3 },
    Collision { first: "b", second: "d", shared_factor: 1 },
  ]
}

test "jobs that share a name are judged as separate jobs" {
  // The two named "a" stay apart from each other, and each meets "b".
  jobs = [Job("a", 30, 5), Job("b", 7, 1), Job("a", 30, 5)]
  expect unavoidable_collisions(jobs) == [
    Collision { first: "a", second: "b", shared_factor: 1 },
    Collision { first: "b", second: "a", shared_factor: 1 },
  ]

  // A job that's listed twice can meet its twin, and then each of them has its own entries.
  twin = Job("a", 4, 3)
  expect unavoidable_collisions([twin, twin, Job("b", 6, 1)]) == [
    Collision { first: "a", second: "a", shared_factor: 4 },
    Collision { first: "a", second: "b", shared_factor: 2 },
    Collision { first: "a", second: "b", shared_factor: 2 },
  ]
}

test "the pairs that are listed are those that meet at all their offsets" (drawn: DrawnJobs) {
  jobs = named(drawn, "job")
  var expected = List<(Text, Text)>()
  for i in 0..jobs.size {
    for j in i + 1..jobs.size {
      if always_meet(jobs[i], jobs[j]) { expected.push((jobs[i].name, jobs[j].name)) }
    }
  }

  expect unavoidable_collisions(jobs).map(pair => (pair.first, pair.second)) == expected
}

// Every range of offsets and every list of two, with runs of one tick and of two.
fn all_jobs(period: Int) -> List<Job> {
  var jobs = List<Job>()
  for duration in 1..=2 {
    jobs.push(Job("job", period, duration))
    for x in 0..period {
      jobs.push(Job("job", period, duration, offsets: :fixed(x)))
      for y in 0..period {
        jobs.push(Job("job", period, duration, offsets: :between(x, y)))
      }

      for y in 0..x {
        jobs.push(Job("job", period, duration, offsets: :one_of([x, y])))
      }
    }
  }

  jobs
}

test "every pair of small jobs is judged as their runs play out" {
  (a_period, b_period) = each((4, 6), (6, 3), (4, 8), (8, 4), (5, 5), (6, 6))
  b_jobs = all_jobs(b_period)
  for a in all_jobs(a_period) {
    for b in b_jobs {
      expect unavoidable_collisions([a, b]).is_empty() != always_meet(a, b)
    }
  }
}

test "a job with no load still collides, though the peak doesn't name it" {
  jobs = [Job("idle", 7, 1, load: 0), Job("sync", 60, 1, load: 2)]
  expect unavoidable_collisions(jobs)
    == [Collision { first: "idle", second: "sync", shared_factor: 1 }]

  var schedule = Schedule.new()
  expect schedule.add_all(jobs) == [0, 0] and schedule.cycle() == 420
  expect schedule.peak() == Peak { load: 2, tick: 0, jobs: [Share { name: "sync", load: 2 }] }
}

test "collisions are found for jobs whose cycle is refused" {
  month = Job("month", 2_592_000, 50_000)
  week = Job("week", 604_800, 36_400)
  var schedule = Schedule.new()
  refusal = Refusal { name: "month", reason: :cycle_too_long(10_000_000) }
  expect schedule.add_all([month, week]) fails refusal

  expect unavoidable_collisions([month, week]).is_empty()
  expect unavoidable_collisions([month, Job("week", 604_800, 36_401)])
    == [Collision { first: "month", second: "week", shared_factor: 86_400 }]
}
