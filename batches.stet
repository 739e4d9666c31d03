// Adds a batch of jobs to a schedule. The batch is put in order and checked as a whole, and then
// its jobs are placed. Frequent jobs that come together in that order are placed as a group, so
// that they share a few passes over a long cycle, where each would have made its own.

part of stagger

// Adds the pinned jobs, which permit just one offset, and then the others. Among each, the most
// demanding go first. It returns their offsets in the order that they were listed. If one is
// refused, none is added.
pub fn Schedule.add_all(edit self, batch: [Job]) -> List<Int> fails Refusal {
  claim if fails { identical(self, old self) }
  claim if succeeds {
    result.size == batch.size and @placements.size == old @placements.size + batch.size
  }

  claim if succeeds {
    every index, job in batch { @placements.has(Placement { job, offset: result[index] }) }
  }

  claim if succeeds { are_best_after((old @placements).size, @placements) }

  // It's refused just when it has to be, and the refusal is about the first job that can't go in.
  claim succeeds == (old self).accepts_all(batch)
  claim if fails Refusal(refusal) { (old self).explains_batch(refusal, batch) }

  // What's added is the batch, and each job goes in before all those that it has priority over.
  claim if succeeds {
    is_queue_of(batch, @placements[(old @placements).size..].map(placed => placed.job))
  }

  // Placing is the costly part and can't be undone, so any refusal has to come before it.
  order = @admit_all(batch)
  spec queue = order.map(index => batch[index])
  spec before = self
  periods = order.map(index => batch[index].period)
  earlier = @placements.size
  var done = 0
  while done < order.size {
    // The queue has gone in up to here, so the schedule accepts the next jobs, as `admit_all` did.
    invariant 0 <= done <= order.size and has_added(before, self, queue[..done])
    decreases order.size - done

    if first_group(periods[done..], @cycle()) is some(group) {
      proof next_jobs_are_accepted(before, self, batch, queue, done, group.size)
      together = List.filled_by(group.size, at => batch[order[done + at]])

      // These are the jobs that were just shown to be accepted.
      prove together == queue[done..done + group.size]
      @add_group(together, group.cycle)
      done += group.size
    } else {
      proof next_jobs_are_accepted(before, self, batch, queue, done, 1)
      _ = @add(batch[order[done]])
      done += 1
    }
  }

  prove @placements[earlier..].map(placed => placed.job) == queue
  var offsets = List.filled(batch.size, 0)
  for at, index in order {
    invariant every seen in 0..at { offsets[order[seen]] == @placements[earlier + seen].offset }

    offsets[index] = @placements[earlier + at].offset
  }

  offsets
}

// Returns the batch's indexes in the order of placing, or fails for the first job that couldn't
// join those before it.
fn Schedule.admit_all(self, batch: [Job]) -> List<Int> fails Refusal {
  claim succeeds == @accepts_all(batch)
  claim if fails Refusal(refusal) { @explains_batch(refusal, batch) }
  claim if succeeds { result == placing_order(batch) }

  order = placing_order(batch)
  spec queue = order.map(index => batch[index])
  var names = Set<Text>(), cycle: Ticks = @cycle(), total_height: Load = @profile.total_height
  for done, index in order {
    invariant @accepts_all(queue[..done])
      and sums_up(self, queue[..done], names, cycle, total_height)

    job = batch[index]
    is_name_taken = @positions.has(job.name) or names.has(job.name)
    proof summary_decides(self, queue[..done], names, cycle, total_height, job)
    prove queue[..done + 1] == queue[..done] + [job]
    cycle = admit(job, is_name_taken, cycle, total_height, @max_cycle) catch refusal {
      proof refusal_holds_for_batch(self, batch, queue, done, refusal)
      fail refusal
    }

    prove repeat_after(@placements, cycle)
      and every one in queue[..done + 1] { cycle % one.period == 0 }
    prove @has_cycle_for(queue[..done + 1])
    total_height += job.height()
    names.add(job.name)
  }

  proof order_does_not_decide(self, batch, queue)
  order
}

// Returns the batch's indexes, in the order that its jobs are placed.
fn placing_order(batch: [Job]) -> List<Int> {
  claim result.size == batch.size and every index in result { 0 <= index < batch.size }
  claim result.all_distinct(index => index) and every index in 0..batch.size { result.has(index) }
  claim is_queue_of(batch, result.map(index => batch[index]))

  waiting = batch.map(job => jobs.Waiting(job))
  order = waiting.sorted_indexes((a, b) => a.goes_before(b))
  proof indexes_permute_batch(batch, order)
  order
}

// The next `size` jobs of a batch, which are placed together, and their own common cycle.
data Group { size: Size, cycle: Ticks }

// Given the periods of the jobs that are left, returns the group that they begin with. It's none if
// the first job would be alone in it. Each job makes a pass over the group's cycle.
fn first_group(periods: [Ticks], whole: CycleLimit) -> Group? {
  claim if result is some(group) {
    2 <= group.size <= periods.size
      and group.cycle <= whole
      and whole % group.cycle == 0
      and every period in periods[..group.size] { group.cycle % period == 0 }
  }

  var group = Group { size: 0, cycle: 1 }
  for done, period in periods {
    cycle = short_cycle_with(group.cycle, period, passes: done + 1, whole) else break
    group = Group { size: done + 1, cycle }
  }

  if group.size >= 2 { group } else { none }
}

// Adds the jobs in order, just as `add` would. They all repeat after `cycle`, which divides the
// schedule's, so they're placed on a fold and only then go into the whole profile.
fn Schedule.add_group(edit self, take group: List<Job>, cycle: Ticks) {
  require cycle <= @cycle(), @cycle() % cycle == 0
  proved require @has_names_for(group)
  proved require @profile.total_height + batch_height_of(group) <= jobs.largest_load
  proved require every job in group { cycle % job.period == 0 }
  claim has_added(old self, self, old group)
  claim are_best_after((old @placements).size, @placements)

  spec before = self
  spec queue = group
  earlier = @placements.size
  proof group_has_cycle(self, group, cycle)
  proof profile_has_loads(self)
  var fold = Fold(@profile, cycle)
  for done, job in take group {
    // The fold keeps up with the placements, so each job gets its best offset. The profile doesn't.
    invariant are_best_after(earlier, @placements)
    invariant has_placed(before.placements, @placements, queue[..done])
    invariant fold.period() == cycle and fold.loads == loads_of(@placements, before.cycle())
    invariant every placed in @placements { placed.job.permits(placed.offset) }
    invariant every at, placed in @placements { @positions.get(placed.job.name) == at }
    invariant every name, at in @positions {
      0 <= at < @placements.size and @placements[at].job.name == name
    }

    offset = fold.best_offset(job)
    proof next_of_group_fits(before, @placements, queue, done, cycle, offset)
    proof best_extends(earlier, @placements, before.cycle(), job, offset)
    fold.add(job, offset)

    // These steps keep the proof quick.
    spec grown = @placements + [Placement { job, offset }]
    proof has_loads_with(@placements, Placement { job, offset }, before.cycle(), fold.loads)
    prove has_placed(before.placements, grown, queue[..done + 1])
    @positions[job.name] = @placements.size
    @placements.push(Placement { job, offset })
    prove @placements == grown
  }

  proof group_fits(before, @placements, queue, cycle)
  @profile.merge(profile_of(@placements[earlier..], cycle))
}
