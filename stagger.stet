// Chooses starting offsets for repeating jobs, so that their combined load stays flat and the jobs
// that are already placed keep their places until the caller moves them.

pub module

// No call may stop or hang the caller's program. These cover the other modules too.
must not panic
must terminate

part adding
part batches
part collisions
part planning
part refusals
part proofs/adding
part proofs/batches
part proofs/changes
part proofs/collisions
part proofs/groups
part proofs/pinned
part proofs/plans
part specs/adding
part specs/changes
part specs/collisions
part specs/loads
part specs/plans

import ./fold as folds { Fold }
import ./job as jobs
import ./modular { lap_of, phase_of }
import ./profile { Profile, Score }
import ./screen
import ./specs/ranking

pub type Job = jobs.Job
pub type Ticks = jobs.Ticks
pub type Load = jobs.Load
pub type Offsets = jobs.Offsets
pub type InvalidJob = jobs.InvalidJob
pub type Flaw = jobs.Flaw

// A schedule keeps 8 bytes for each tick of its cycle, so these are 80 MB and 8 GB.
pub const default_max_cycle = 10_000_000
pub type CycleLimit = Int where 1 <= it <= 1_000_000_000

pub data Placement { job: Job, offset: Int }

// The highest combined load, the first tick from 0 that has it, and the jobs that make it up there,
// in the order that they were placed.
pub data Peak { load: Int, tick: Int, jobs: List<Share> }
pub data Share { name: Text, load: Int }

pub type Schedule {
  pub readonly max_cycle: CycleLimit,
  // These are in the order that they were added.
  pub readonly placements: List<Placement> = [],
  // Where each job is in `placements`.
  positions: Map<Text, Int> = Map(),
  profile: Profile = Profile.new(),
}
  // Every job has an offset that it permits.
  claim every placed in @placements { placed.job.permits(placed.offset) }
  // The cycle is the least common multiple of the periods, and is within the limit.
  claim is_cycle_of(@placements, @profile.cycle())
  claim @profile.cycle() <= @max_cycle
  claim every method { @max_cycle == old @max_cycle }
  // No two jobs share a name.
  claim @placements.all_distinct(placed => placed.job.name)
  // The total, the index and the profile all agree with the placements.
  claim @profile.total_height == @placements.sum(placed => placed.job.exact_height())
  claim every at, placed in @placements { @positions.get(placed.job.name) == at }
  claim every name, at in @positions {
    0 <= at < @placements.size and @placements[at].job.name == name
  }
  claim every tick: Int { @profile.load_at(tick) == combined_load(@placements, tick) }
  // No other call moves, drops or alters a job.
  claim every method except [move, remove, update] { (old @placements).is_prefix_of(@placements) }

pub fn Schedule.new(max_cycle: CycleLimit = default_max_cycle) -> Schedule {
  claim result.max_cycle == max_cycle and result.placements.is_empty()

  Schedule { max_cycle }
}

// Returns the least common multiple, or none if it's over the limit.
fn common_cycle(cycle: Ticks, period: Ticks, limit: CycleLimit) -> Int? {
  claim if result is some(common) {
    1 <= common <= limit and common % cycle == 0 and common % period == 0 and every ticks: Int {
      (ticks % common == 0) == (ticks % cycle == 0 and ticks % period == 0)
    }
  } else {
    every ticks in 1..=limit { ticks % cycle != 0 or ticks % period != 0 }
  }

  spec least = cycle * (period / period.gcd(cycle))
  proof modular.common_multiples(cycle, period, least)
  prove every ticks: Int {
    (ticks % least == 0) == (ticks % cycle == 0 and ticks % period == 0)
  } by {
    modular.common_multiples(cycle, period, ticks)
  }

  common = try cycle.checked_mul(period / period.gcd(cycle))
  if common <= limit { common } else { none }
}

// Gives the job any offset that it permits, even one that raises the peak.
pub fn Schedule.move(edit self, name: Str, offset: Int) fails ChangeRefusal {
  claim succeeds
    == any placed in old @placements { placed.job.name == name and placed.job.permits(offset) }

  claim if succeeds { @placements == with_move(old @placements, name, offset) }
  claim @cycle() == (old self).cycle()
  claim if fails { identical(self, old self) }
  claim if fails ChangeRefusal(refusal) {
    refusal.name == name
      and refusal.reason
        == if (old self).has_job(name) {
          ChangeReason.offset_not_permitted(offset)
        } else {
          ChangeReason.unknown_name
        }
  }

  at = @positions.get(name) else fail ChangeRefusal { name, reason: :unknown_name }
  if not @placements[at].job.permits(offset) {
    fail ChangeRefusal { name, reason: :offset_not_permitted(offset) }
  }

  proof profile_includes_job(self, at)
  @profile.remove(@placements[at].job, @placements[at].offset)
  @profile.add(@placements[at].job, offset)
  @placements[at].offset = offset
}

// Takes the job out, with its load. The cycle becomes that of the jobs that remain.
pub fn Schedule.remove(edit self, name: Str) fails ChangeRefusal {
  claim succeeds == (old self).has_job(name)
  claim if succeeds {
    any at, placed in old @placements {
      placed.job.name == name and @placements == (old @placements).without(at)
    }
  }

  claim if succeeds { not @has_job(name) }
  claim if fails { identical(self, old self) }
  claim if fails ChangeRefusal(refusal) { refusal.name == name and refusal.reason == :unknown_name }

  at = @positions.get(name) else fail ChangeRefusal { name, reason: :unknown_name }
  proof profile_includes_job(self, at)
  spec before = @placements
  prove repeat_after(before, @profile.cycle())
  removed = @placements.remove(at)
  prove @placements == before.without(at)
  proof distinct_without(before, at, placed => placed.job.name)
  proof sum_without(before, at, placed => placed.job.exact_height())
  @positions.swap_remove(name)
  for _, edit position in @positions {
    if position > at { position -= 1 }
  }

  @profile.remove(removed.job, removed.offset)
  prove every tick: Int { @profile.load_at(tick) == combined_load(@placements, tick) }
  prove repeat_after(@placements, @profile.cycle())
  cycle = cycle_of(@placements, @profile.cycle())
  prove every tick, load in @profile.loads { load == @profile.loads[tick % cycle] } by {
    load_repeats(@placements, cycle, tick)
  }

  @profile.shrink_to(cycle)
}

// Puts this job in the place of the one with its name, at the same offset and position, even if
// that raises the peak.
pub fn Schedule.update(edit self, take job: Job) fails UpdateRefusal {
  claim if succeeds { @placements == with_update(old @placements, old job) }
  claim if fails { identical(self, old self) }

  // It's refused just when there's a true reason, and it gives one.
  claim succeeds == (old self).accepts_update(old job)
  claim if fails UpdateRefusal(refusal) { (old self).explains_update(refusal, old job) }

  // Whatever is asked, no job comes, goes or moves, and no other job is altered.
  claim @placements.size == old @placements.size and every at, placed in old @placements {
    @placements[at].job.name == placed.job.name
      and @placements[at].offset == placed.offset
      and (placed.job.name == (old job).name or @placements[at] == placed)
  }

  // A job can always be updated to what it already is.
  claim if any placed in old @placements { placed.job == old job } {
    succeeds and identical(self, old self)
  }

  name = job.name
  at = @positions.get(name) else fail UpdateRefusal { name, reason: :unknown_name }
  Placement { job: former, offset } = @placements[at]
  if not job.permits(offset) {
    fail UpdateRefusal { name, reason: :offset_not_permitted(offset) }
  }

  // The former description doesn't count toward either limit.
  proof profile_includes_job(self, at)
  proof update_changes_one_job(self, at, job)
  spec before = self
  spec others = @placements.without(at)
  spec updated = with_update(@placements, job)
  prove repeat_after(@placements, @profile.cycle())
  others_cycle = cycle_without(@placements, at, @profile.cycle())
  cycle = common_cycle(others_cycle, job.period, @max_cycle)
    else fail UpdateRefusal { name, reason: :cycle_too_long(@max_cycle) }
  if job.height() > Int.max_value() - (@profile.total_height - former.height()) {
    fail UpdateRefusal { name, reason: :total_load_too_large }
  }

  // It shrinks first, since a cycle that suited both descriptions could be over the limit.
  @profile.remove(former, offset)
  prove every tick: Int { @profile.load_at(tick) == combined_load(others, tick) }
  prove repeat_after(others, @profile.cycle()) and repeat_after(others, others_cycle)
  prove every tick, load in @profile.loads { load == @profile.loads[tick % others_cycle] } by {
    load_repeats(others, others_cycle, tick)
  }

  prove is_cycle_of(updated, cycle) and repeat_after(updated, cycle)
  @profile.shrink_to(others_cycle)
  @profile.stretch_to(cycle)
  @profile.add(job, offset)
  @placements[at].job = job
  prove @placements == updated
  proof placements_decide_profile(before, self)
}

// Returns the cycle of all the jobs but the one at this position, given a common multiple.
fn cycle_without(placements: [Placement], at: Int, multiple: CycleLimit) -> Int {
  require 0 <= at < placements.size
  proved require repeat_after(placements, multiple)
  claim is_cycle_of(placements.without(at), result) and result <= multiple

  earlier = cycle_of(placements[..at], multiple)
  later = cycle_of(placements[at + 1..], multiple)
  common_cycle(earlier, later, multiple) else panic("both cycles divide the multiple")
}

// Returns the least common multiple of the periods, given a common multiple.
fn cycle_of(placements: [Placement], multiple: CycleLimit) -> Int {
  proved require repeat_after(placements, multiple)
  claim is_cycle_of(placements, result) and result <= multiple

  var cycle: Ticks = 1
  for done, placed in placements {
    invariant is_cycle_of(placements[..done], cycle) and cycle <= multiple

    prove repeat_after(placements[..done], multiple)
    prove multiple % cycle == 0 and multiple % placed.job.period == 0
    cycle = common_cycle(cycle, placed.job.period, multiple)
      else panic("every period divides the multiple")
  }

  cycle
}

pub fn Schedule.offset_of(self, name: Str) -> Int? {
  claim if result is some(offset) {
    any placed in @placements { placed.job.name == name and placed.offset == offset }
  } else {
    every placed in @placements { placed.job.name != name }
  }

  @placements[try @positions.get(name)].offset
}

// The number of ticks after which all the jobs repeat together.
pub fn Schedule.cycle(self) -> Int {
  claim is_cycle_of(@placements, result) and result <= @max_cycle

  @profile.cycle()
}

// The combined load at any tick, in this cycle or another.
pub fn Schedule.load_at(self, tick: Int) -> Int {
  claim result == combined_load(@placements, tick)

  @profile.load_at(tick)
}

pub fn Schedule.peak(self) -> Peak {
  // The load first reaches the peak at its tick, and never goes over it.
  claim result.tick >= 0 and combined_load(@placements, result.tick) == result.load
  claim every tick in 0..result.tick { combined_load(@placements, tick) < result.load }
  claim every tick: Int { combined_load(@placements, tick) <= result.load }

  // The jobs that are named are those that make load there, and their shares add up to the peak.
  claim result.jobs.sum(share => share.load) == result.load
  claim every share in result.jobs {
    share.load > 0 and any placed in @placements {
      placed.job.name == share.name
        and placed.job.exact_load(placed.offset, result.tick) == share.load
    }
  }

  claim every placed in @placements {
    placed.job.exact_load(placed.offset, result.tick) == 0
      or any share in result.jobs { share.name == placed.job.name }
  }

  // Each is named once, in the order that they were placed.
  claim result.jobs.map(share => share.name) == names_with_load(@placements, result.tick)

  tick = @profile.peak_tick()
  var shares = List<Share>()
  for done, placed in @placements {
    invariant shares.map(share => share.name) == names_with_load(@placements[..done], tick)

    load = placed.job.load_at(placed.offset, tick)
    if load > 0 { shares.push(Share { name: placed.job.name, load }) }
  }

  Peak { load: @load_at(tick), tick, jobs: shares }
}

// Returns the load of just these jobs, over a cycle after which they all repeat.
fn profile_of(placements: [Placement], cycle: Ticks) -> Profile {
  proved require repeat_after(placements, cycle)
  proved require every placed in placements { 0 <= placed.offset < placed.job.period }
  proved require placements.sum(placed => placed.job.exact_height()) <= jobs.largest_load
  claim result.cycle() == cycle
  claim result.total_height == placements.sum(placed => placed.job.exact_height())
  claim every tick: Int { result.load_at(tick) == combined_load(placements, tick) }

  var profile = Profile.new()
  profile.stretch_to(cycle)
  for placed in placements { profile.add(placed.job, placed.offset) }

  profile
}
