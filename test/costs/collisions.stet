import stagger { Collision, Job, unavoidable_collisions }
import ../support/checks { check, in_time, time_of }

const day = 86_400
const week = 604_800

// Every second from 9 to 5 on weekdays.
fn office_hours() -> List<Int> {
  List.filled_by(144_000, at => at / 28_800 * day + 32_400 + at % 28_800)
}

// The time to go through the job's list this many times.
fn passes(count: Int, job: Job) -> Duration {
  sample = time_of(() => {
    for offset in 0..1_000 {
      check(not job.permits(offset), "the office is shut at night")
    }
  })

  sample * count / 1_000
}

pub fn long_lists_are_quick_in_either_order() {
  hours = office_hours()
  daily = List.filled_by(900, index => Job("d{index}", day, 600))
    + [Job("long", day, 30_000, 1, :fixed(32_000))]
  weekly = List.filled_by(20, index => Job("w{index}", week, 600, 1, :one_of(hours)))
  limit = passes(4 * daily.size * weekly.size, weekly[0])

  first = in_time(limit, "long lists first", () => unavoidable_collisions(weekly + daily))
  check(
    first == weekly.map(job => Collision { first: job.name, second: "long", shared_factor: day }),
    "each weekly job meets the long one",
  )

  last = in_time(limit, "long lists last", () => unavoidable_collisions(daily + weekly))
  check(
    last == weekly.map(job => Collision { first: "long", second: job.name, shared_factor: day }),
    "the long job meets each weekly one",
  )
}
