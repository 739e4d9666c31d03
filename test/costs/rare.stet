// Fleets of frequent jobs, with a rare one that makes the cycle thousands of times as long.
import random
import stagger { Job, Move, Offsets, Peak, Schedule, Share }
import ../support/checks { check, in_time, time_of }

const ninety_days = 7_776_000

fn audit(offsets: Offsets = :anywhere) -> Job { Job("audit", ninety_days, 600, 1, offsets) }

// The time of one search over the whole cycle, which is about a quarter of a second.
fn search_time() -> Duration {
  var schedule = Schedule.new()
  time_of(() => { _ = schedule.add(audit()) })
}

fn move(name: Str, from: Int, to: Int, peak: Int) -> Move { Move { name, from, to, peak } }

pub fn rare_job_does_not_slow_a_plan() {
  syncs = List.filled_by(900, index => Job("sync{index}", 900, 420))
  reports = List.filled_by(100, index => Job("report{index}", 3_600, 300, 10, :between(0, 900)))
  var schedule = Schedule.new()
  _ = schedule.add_all(syncs + reports + [audit()])
  check(schedule.peak().load == 691, "the peak is 691")

  plan = in_time(search_time() * 30, "a plan of six moves", () => schedule.plan_moves(10))
  expected = [
    move("report1", 300, 0, 691),
    move("report10", 600, 900, 681),
    move("report13", 300, 0, 681),
    move("report14", 600, 900, 671),
    move("report17", 300, 0, 671),
    move("report18", 600, 900, 661),
  ]

  check(plan == expected, "six reports move")
}

pub fn rare_job_does_not_slow_an_empty_plan() {
  heavy = List.filled_by(500, index => Job("a{index}", 3_600, 20, 10))
  light = List.filled_by(500, index => Job("b{index}", 600, 180))
  var schedule = Schedule.new()
  _ = schedule.add_all(heavy + light + [audit()])
  check(schedule.peak().load == 181, "the peak is 181")

  plan = in_time(search_time() * 30, "an empty plan", () => schedule.plan_moves(10))
  check(plan.is_empty(), "no job moves")
}

// A thousand jobs of a few kinds, or of so many that every factor of an hour is some job's period.
fn frequent_jobs(edit rng: random.Rng, kind_count: Int) -> List<Job> {
  periods = List.filled_by(3_600, index => index + 1).filter(period => 3_600 % period == 0)
  kinds = List.filled_by(kind_count, _ => {
    period = periods[rng.below(periods.size)]
    offsets: Offsets = if rng.below(2) == 0 { :anywhere } else { :between(0, period / 4) }
    Job("kind", period, 1 + rng.below(period), 1 + rng.below(10), offsets)
  })

  List.filled_by(1_000, index => {
    kind = kinds[index % kind_count]
    Job("job {index}", kind.period, kind.duration, kind.load, kind.offsets)
  })
}

// However many jobs could move, and however many periods they have, a step goes over the long cycle
// just a few times.
pub fn rare_job_does_not_slow_drawn_plans() {
  var rng = random.new(1)
  limit = search_time() * 10
  for kind_count in [2, 3, 5, 10, 30, 1_000] {
    var schedule = Schedule.new()
    _ = schedule.add_all(frequent_jobs(edit rng, kind_count))
    _ = schedule.add(audit(if rng.below(2) == 0 { :anywhere } else { :fixed(0) }))
    _ = in_time(limit, "three steps for {kind_count} kinds of job", () => schedule.plan_moves(3))
  }
}

fn short_jobs(count: Int) -> List<Job> {
  List.filled_by(count, index => Job("j{index}", [300, 900, 3_600][index % 3], 60))
}

pub fn pinned_rare_job_does_not_slow_a_batch() {
  limit = search_time() * 20
  pinned = audit(:fixed(0))
  var together = Schedule.new()
  offsets = in_time(limit, "a batch with a pinned job", () => {
    together.add_all(short_jobs(1_000) + [pinned])
  })

  check(offsets[..3] == [0, 840, 2_760], "the first three get 0, 840 and 2,760")
  peak = together.peak()
  check(peak.load == 95 and peak.tick == 0, "the peak is 95 at tick 0")

  var after = Schedule.new()
  _ = after.add(pinned)
  later = in_time(limit, "a batch after a pinned job", () => after.add_all(short_jobs(1_000)))
  check(later == offsets[..1_000], "they get the same offsets if it's there already")

  var large = Schedule.new()
  _ = in_time(limit, "a batch of 10,000", () => large.add_all(short_jobs(10_000) + [pinned]))
}

pub fn batch_still_steers_round_a_rare_run() {
  var schedule = Schedule.new()
  pinned = Job("audit", ninety_days, 600, 5, :fixed(3_600_300))
  offsets = schedule.add_all([Job("a", 3_600, 600, 2), Job("b", 900, 300), pinned])
  check(offsets == [900, 0, 3_600_300], "both jobs steer round the audit")

  alone = Peak { load: 5, tick: 3_600_300, jobs: [Share { name: "audit", load: 5 }] }
  check(schedule.peak() == alone, "the audit makes the peak alone")
}

// A rare job's load and offsets put it anywhere in the batch's order, or it's there already. The
// frequent jobs may be pinned too, as they are after a restart.
pub fn rare_jobs_do_not_slow_drawn_batches() {
  var rng = random.new(2)
  limit = search_time() * 20
  for round in 0..8 {
    var batch = frequent_jobs(edit rng, 1 + rng.below(100)), schedule = Schedule.new()
    if round % 4 == 3 {
      batch = batch.map(job => Job(job.name, job.period, job.duration, job.load, :fixed(0)))
    }

    for index, period in [ninety_days, ninety_days / 3, ninety_days / 90] {
      offsets: Offsets = if rng.below(2) == 0 { :anywhere } else { :fixed(rng.below(period)) }
      job = Job("rare {index}", period, 600, rng.below(12), offsets)
      if rng.below(3) == 0 { _ = schedule.add(job) } else { batch.push(job) }
    }

    _ = in_time(limit, "drawn batch {round}", () => schedule.add_all(batch))
  }
}
