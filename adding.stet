// Adds one job to a schedule.

part of stagger

// Gives the job a permitted offset that makes the lowest peak with the jobs already placed, and
// returns it.
pub fn Schedule.add(edit self, take job: Job) -> Int fails Refusal {
  claim if fails { identical(self, old self) }
  claim if succeeds {
    @placements == old @placements + [Placement { job: old job, offset: result }]
  }

  claim if succeeds { @offset_of((old job).name) == result }
  claim if succeeds {
    gives_lowest_peak(old @placements, old job, result) and ends_with_best(@placements)
  }

  claim succeeds == (old self).accepts(old job)
  claim if fails Refusal(refusal) { (old self).explains(refusal, [], old job) }

  cycle = admit(job, @positions.has(job.name), @cycle(), @profile.total_height, @max_cycle)
  @profile.stretch_to(cycle)
  offset = @profile.best_offset(job)
  prove @profile.loads == loads_of(@placements, cycle)
  proof best_gives_lowest_peak(@placements, cycle, job, offset)
  spec grown = @placements + [Placement { job, offset }]
  prove is_cycle_of(grown, cycle)
  @profile.add(job, offset)
  @positions[job.name] = @placements.size
  proof distinct_push(@placements, Placement { job, offset }, placed => placed.job.name)
  @placements.push(Placement { job, offset })
  offset
}

// Decides whether a job can join others that have this cycle and total height. It returns the cycle
// that they would all have.
fn admit(
  job: Job,
  is_name_taken: Bool,
  cycle: Ticks,
  total_height: Load,
  max_cycle: CycleLimit,
) -> Ticks fails Refusal {
  name = job.name
  if is_name_taken { fail Refusal { name, reason: :duplicate_name } }
  common = common_cycle(cycle, job.period, max_cycle)
    else fail Refusal { name, reason: :cycle_too_long(max_cycle) }
  if not load_fits(job, total_height) { fail Refusal { name, reason: :total_load_too_large } }

  common
}

// Whether the loads would still fit in an Int if the job joined others with this total height.
fn load_fits(job: Job, total_height: Load) -> Bool {
  job.height() <= Int.max_value() - total_height
}
