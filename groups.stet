// Lets frequent jobs share a few passes over a long cycle, where each would have made its own.

part of stagger

// Working on a shorter cycle takes more memory for each tick, so it has to be this much shorter.
const fewest_laps = 8

// The first `size` of some periods, and their least common multiple.
data Group { size: Size, cycle: Ticks }

// Returns as many of the periods as are worth a cycle of their own, which may be none. A pass over
// that cycle for each of them adds up to no more than one pass over the whole.
fn first_group(periods: [Ticks], whole: CycleLimit) -> Group {
  claim result.size <= periods.size and result.cycle <= whole and whole % result.cycle == 0
  claim every period in periods[..result.size] { result.cycle % period == 0 }

  var group = Group { size: 0, cycle: 1 }
  for done, period in periods {
    cycle = common_cycle(group.cycle, period, whole) else break
    if whole % cycle != 0 or whole / cycle < max(done + 1, fewest_laps) { break }
    group = Group { size: done + 1, cycle }
  }

  group
}

// Adds the jobs in order, just as `add` would. They all repeat after `cycle`, which divides the
// schedule's, so they're placed on a fold and only then go into the whole profile.
fn Schedule.add_group(edit self, take group: List<Job>, cycle: Ticks) {
  require cycle <= @cycle(), @cycle() % cycle == 0
  proved require @has_names_for(group)
  proved require @profile.total_height + group.sum(job => job.exact_height()) <= jobs.largest_load
  proved require every job in group { cycle % job.period == 0 }
  claim has_added(old self, self, old group)
  claim are_best_after((old @placements).size, @placements)

  spec before = self
  spec queue = group
  earlier = @placements.size
  proof group_has_cycle(self, group, cycle)
  proof profile_has_loads(self)
  var fold = Fold(@profile, cycle)
  for done, job in take group {
    // The fold keeps up with the placements, so each job gets its best offset. The profile doesn't.
    invariant are_best_after(earlier, @placements)
    invariant has_placed(before.placements, @placements, queue[..done])
    invariant fold.period() == cycle and fold.loads == loads_of(@placements, before.cycle())
    invariant every placed in @placements { placed.job.permits(placed.offset) }
    invariant every at, placed in @placements { @positions.get(placed.job.name) == at }
    invariant every name, at in @positions {
      0 <= at < @placements.size and @placements[at].job.name == name
    }

    offset = fold.best_offset(job)
    proof next_of_group_fits(before, @placements, queue, done, cycle, offset)
    proof best_extends(earlier, @placements, before.cycle(), job, offset)
    fold.add(job, offset)

    // These steps keep the proof quick.
    spec grown = @placements + [Placement { job, offset }]
    proof has_loads_with(@placements, Placement { job, offset }, before.cycle(), fold.loads)
    prove has_placed(before.placements, grown, queue[..done + 1])
    @positions[job.name] = @placements.size
    @placements.push(Placement { job, offset })
    prove @placements == grown
  }

  proof group_fits(before, @placements, queue, cycle)
  @profile.merge(profile_of(@placements[earlier..], cycle))
}

// Returns the load of just these jobs, over a cycle after which they all repeat.
fn profile_of(placements: [Placement], cycle: Ticks) -> Profile {
  proved require repeat_after(placements, cycle)
  proved require every placed in placements { 0 <= placed.offset < placed.job.period }
  proved require placements.sum(placed => placed.job.exact_height()) <= jobs.largest_load
  claim result.cycle() == cycle
  claim result.total_height == placements.sum(placed => placed.job.exact_height())
  claim every tick: Int { result.load_at(tick) == combined_load(placements, tick) }

  var profile = Profile.new()
  profile.stretch_to(cycle)
  for placed in placements { profile.add(placed.job, placed.offset) }

  profile
}
