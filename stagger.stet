// Chooses starting offsets for repeating jobs, so that their combined load stays flat and the jobs
// that are already placed keep their places until the caller moves them.
//
// This file says what a schedule is, and what's always true of one. Its parts have the calls, with
// the definitions that their claims use in specs/, and the lemmas that prove those in proofs/.

pub module

// No call may stop or hang the caller's program. These cover the other modules too.
must not panic
must terminate

part adding
part batches
part changes
part collisions
part cycles
part peak
part planning
part refusals
part proofs/adding
part proofs/batches
part proofs/changes
part proofs/collisions
part proofs/groups
part proofs/loads
part proofs/pinned
part proofs/plans
part specs/adding
part specs/changes
part specs/collisions
part specs/loads
part specs/plans

import ./fold as folds { Fold }
import ./job as jobs
import ./modular { lap_of, phase_of }
import ./profile { Profile, Score }
import ./screen
import ./search
import ./specs/ranking

pub type Job = jobs.Job
pub type Ticks = jobs.Ticks
pub type Load = jobs.Load
pub type Offsets = jobs.Offsets
pub type InvalidJob = jobs.InvalidJob
pub type Flaw = jobs.Flaw

// A schedule keeps 8 bytes for each tick of its cycle, so these are 80 MB and 8 GB.
pub const default_max_cycle = 10_000_000
pub type CycleLimit = Int where 1 <= it <= 1_000_000_000

pub data Placement { job: Job, offset: Int }

pub type Schedule {
  pub readonly max_cycle: CycleLimit,
  // These are in the order that they were added.
  pub readonly placements: List<Placement> = [],
  // Where each job is in `placements`.
  positions: Map<Text, Int> = Map(),
  profile: Profile = Profile.new(),
}
  // Every job has an offset that it permits.
  claim every placed in @placements { placed.job.permits(placed.offset) }
  // The cycle is the least common multiple of the periods, and is within the limit.
  claim is_cycle_of(@placements, @profile.cycle())
  claim @profile.cycle() <= @max_cycle
  claim every method { @max_cycle == old @max_cycle }
  // No two jobs share a name.
  claim @placements.all_distinct(placed => placed.job.name)
  // The total, the index and the profile all agree with the placements.
  claim @profile.total_height == total_height_of(@placements)
  claim every at, placed in @placements { @positions.get(placed.job.name) == at }
  claim every name, at in @positions {
    0 <= at < @placements.size and @placements[at].job.name == name
  }
  claim every tick: Int { @profile.load_at(tick) == combined_load(@placements, tick) }
  // No other call moves, drops or alters a job.
  claim every method except [move, remove, update] { (old @placements).is_prefix_of(@placements) }

pub fn Schedule.new(max_cycle: CycleLimit = default_max_cycle) -> Schedule {
  claim result.max_cycle == max_cycle and result.placements.is_empty()

  Schedule { max_cycle }
}

pub fn Schedule.offset_of(self, name: Str) -> Int? {
  claim if result is some(offset) {
    any placed in @placements { placed.job.name == name and placed.offset == offset }
  } else {
    every placed in @placements { placed.job.name != name }
  }

  @placements[try @positions.get(name)].offset
}

// The number of ticks after which all the jobs repeat together.
pub fn Schedule.cycle(self) -> Int {
  claim is_cycle_of(@placements, result) and result <= @max_cycle

  @profile.cycle()
}

// The combined load at any tick, in this cycle or another.
pub fn Schedule.load_at(self, tick: Int) -> Int {
  claim result == combined_load(@placements, tick)

  @profile.load_at(tick)
}

// Returns the load of just these jobs, over a cycle after which they all repeat.
fn profile_of(placements: [Placement], cycle: Ticks) -> Profile {
  proved require repeat_after(placements, cycle)
  proved require every placed in placements { 0 <= placed.offset < placed.job.period }
  proved require total_height_of(placements) <= jobs.largest_load
  claim result.cycle() == cycle
  claim result.total_height == total_height_of(placements)
  claim every tick: Int { result.load_at(tick) == combined_load(placements, tick) }

  var profile = Profile.new()
  profile.stretch_to(cycle)
  for placed in placements { profile.add(placed.job, placed.offset) }

  profile
}
