// Moves, removes and updates the jobs that are already placed.

part of stagger

// Gives the job any offset that it permits, even one that raises the peak.
pub fn Schedule.move(edit self, name: Str, offset: Int) fails ChangeRefusal {
  claim succeeds
    == any placed in old @placements { placed.job.name == name and placed.job.permits(offset) }

  claim if succeeds { @placements == with_move(old @placements, name, offset) }
  claim @cycle() == (old self).cycle()
  claim if fails { identical(self, old self) }
  claim if fails ChangeRefusal(refusal) {
    refusal.name == name
      and refusal.reason
        == if (old self).has_job(name) {
          ChangeReason.offset_not_permitted(offset)
        } else {
          ChangeReason.unknown_name
        }
  }

  at = @positions.get(name) else fail ChangeRefusal { name, reason: :unknown_name }
  if not @placements[at].job.permits(offset) {
    fail ChangeRefusal { name, reason: :offset_not_permitted(offset) }
  }

  proof profile_includes_job(self, at)
  @profile.remove(@placements[at].job, @placements[at].offset)
  @profile.add(@placements[at].job, offset)
  @placements[at].offset = offset
}

// Takes the job out, with its load. The cycle becomes that of the jobs that remain.
pub fn Schedule.remove(edit self, name: Str) fails ChangeRefusal {
  claim succeeds == (old self).has_job(name)
  claim if succeeds {
    any at, placed in old @placements {
      placed.job.name == name and @placements == (old @placements).without(at)
    }
  }

  claim if succeeds { not @has_job(name) }
  claim if fails { identical(self, old self) }
  claim if fails ChangeRefusal(refusal) { refusal.name == name and refusal.reason == :unknown_name }

  at = @positions.get(name) else fail ChangeRefusal { name, reason: :unknown_name }
  proof profile_includes_job(self, at)
  spec before = @placements
  take_load_out(edit @profile, @placements, at, cycle_without(@placements, at, @profile.cycle()))
  @placements.remove(at)
  prove @placements == before.without(at)
  proof distinct_without(before, at, placed => placed.job.name)
  proof sum_without(before, at, placed => placed.job.exact_height())
  @positions.swap_remove(name)
  for _, edit position in @positions {
    if position > at { position -= 1 }
  }
}

// Puts this job in the place of the one with its name, at the same offset and position, even if
// that raises the peak.
pub fn Schedule.update(edit self, take job: Job) fails UpdateRefusal {
  claim if succeeds { @placements == with_update(old @placements, old job) }
  claim if fails { identical(self, old self) }

  // It's refused just when there's a true reason, and it gives one.
  claim succeeds == (old self).accepts_update(old job)
  claim if fails UpdateRefusal(refusal) { (old self).explains_update(refusal, old job) }

  // Whatever is asked, no job comes, goes or moves, and no other job is altered.
  claim @placements.size == old @placements.size and every at, placed in old @placements {
    @placements[at].job.name == placed.job.name
      and @placements[at].offset == placed.offset
      and (placed.job.name == (old job).name or @placements[at] == placed)
  }

  // A job can always be updated to what it already is.
  claim if any placed in old @placements { placed.job == old job } {
    succeeds and identical(self, old self)
  }

  name = job.name
  at = @positions.get(name) else fail UpdateRefusal { name, reason: :unknown_name }
  Placement { job: former, offset } = @placements[at]
  if not job.permits(offset) {
    fail UpdateRefusal { name, reason: :offset_not_permitted(offset) }
  }

  // The former description doesn't count toward either limit.
  proof profile_includes_job(self, at)
  proof update_changes_one_job(self, at, job)
  spec before = self
  spec updated = with_update(@placements, job)
  prove repeat_after(@placements, @profile.cycle())
  others_cycle = cycle_without(@placements, at, @profile.cycle())
  cycle = common_cycle(others_cycle, job.period, @max_cycle)
    else fail UpdateRefusal { name, reason: :cycle_too_long(@max_cycle) }
  if not load_fits(job, @profile.total_height - former.height()) {
    fail UpdateRefusal { name, reason: :total_load_too_large }
  }

  // It shrinks first, since a cycle that suited both descriptions could be over the limit.
  take_load_out(edit @profile, @placements, at, others_cycle)
  prove is_cycle_of(updated, cycle) and repeat_after(updated, cycle)
  @profile.stretch_to(cycle)
  @profile.add(job, offset)
  @placements[at].job = job
  prove @placements == updated
  proof placements_decide_profile(before, self)
}

// Takes the load of the job at this position out of a schedule's profile, and shrinks the profile
// to the cycle of the other jobs.
fn take_load_out(edit profile: Profile, placements: [Placement], at: Int, others_cycle: Int) {
  require 0 <= at < placements.size

  spec others = placements.without(at)
  proved require 0 <= placements[at].offset < placements[at].job.period
  proved require profile.includes(placements[at].job, placements[at].offset)
  proved require repeat_after(placements, profile.loads.size), is_cycle_of(others, others_cycle)
  proved require every tick: Int {
    profile.loads[phase_of(tick, profile.loads.size)] == combined_load(placements, tick)
  }

  claim profile.cycle() == others_cycle
  claim profile.total_height == old profile.total_height - placements[at].job.exact_height()
  claim every tick: Int { profile.load_at(tick) == combined_load(others, tick) }

  profile.remove(placements[at].job, placements[at].offset)
  prove every tick: Int { profile.load_at(tick) == combined_load(others, tick) }
  prove repeat_after(others, profile.cycle()) and repeat_after(others, others_cycle)
  prove every tick, load in profile.loads { load == profile.loads[tick % others_cycle] } by {
    load_repeats(others, others_cycle, tick)
  }

  profile.shrink_to(others_cycle)
}
