// What a repeating job is, and how much load it makes at each tick.

import ./modular { lap_of, phase_of }

pub type Ticks = Int where it >= 1
pub type Load = Int where it >= 0

// A `proved require` names this, and calls no ordinary function, so that a caller that must not
// panic can rely on it. test/caller.sh checks that.
internal const largest_load = Int.max_value()

// The offsets that a job may be given. Each is from 0 up to, but not including, its period.
pub type Offsets =
  | anywhere
  // From the first to the last, including both. If the first is the larger, the range goes round
  // the end of the period, as the hours from 22 to 2 do.
  | between(Int, Int)
  | one_of(List<Int>)
  // Just this one, for a job that's already running there.
  | fixed(Int)

// A job with offset `o` starts a run at every tick `o + n * period`. Each run makes `load` for
// `duration` ticks.
pub type Job {
  pub readonly name: Text,
  pub readonly period: Ticks,
  pub readonly duration: Ticks,
  pub readonly load: Load,
  pub readonly offsets: Offsets,
}
  claim is_valid(@period, @duration, @load, @offsets)

pub spec fn is_valid(period: Int, duration: Int, load: Int, offsets: Offsets) -> Bool {
  period >= 1
    and duration >= 1
    and load >= 0
    and load * most_runs(period, duration) <= Int.max_value()
    and is_within(offsets, period)
}

// How many of a job's runs can be under way at once.
pub spec fn most_runs(period: Int, duration: Int) -> Int {
  require period >= 1

  (duration + period - 1) / period
}

pub spec fn is_within(offsets: Offsets, period: Int) -> Bool {
  match offsets {
    :anywhere => true
    :between(first, last) => 0 <= first < period and 0 <= last < period
    :one_of(listed) => listed.size > 0 and every offset in listed { 0 <= offset < period }
    :fixed(offset) => 0 <= offset < period
  }
}

pub data InvalidJob { name: Text, flaw: Flaw }

pub type Flaw =
  | period_not_positive
  | duration_not_positive
  | negative_load
  | load_too_large
  | no_offsets
  | offset_outside_period(Int)

pub spec fn has_flaw(period: Int, duration: Int, load: Int, offsets: Offsets, flaw: Flaw) -> Bool {
  match flaw {
    :period_not_positive => period < 1
    :duration_not_positive => duration < 1
    :negative_load => load < 0
    :load_too_large => period >= 1 and load * most_runs(period, duration) > Int.max_value()
    :no_offsets => offsets is :one_of(listed) and listed.is_empty()
    :offset_outside_period(offset) => not (0 <= offset < period) and match offsets {
      :anywhere => false
      :between(first, last) => offset == first or offset == last
      :one_of(listed) => listed.has(offset)
      :fixed(only) => offset == only
    }
  }
}

InvalidJob is Shown {
  fn text(self) -> Text {
    problem = match @flaw {
      :period_not_positive => "its period must be at least one tick"
      :duration_not_positive => "its duration must be at least one tick"
      :negative_load => "its load can't be negative"
      :load_too_large => "the load of its overlapping runs doesn't fit in an Int"
      :no_offsets => "it has no permitted offset"
      :offset_outside_period(offset) => "offset {offset} is outside its period"
    }

    "job \"{@name}\" is invalid: {problem}"
  }
}

pub fn Job.new(
  name: Str,
  period: Int,
  duration: Int,
  load: Int = 1,
  take offsets: Offsets = :anywhere,
) -> Job fails InvalidJob {
  claim succeeds == is_valid(period, duration, load, old offsets)
  claim if fails InvalidJob(invalid) {
    invalid.name == name and has_flaw(period, duration, load, old offsets, invalid.flaw)
  }

  claim if succeeds {
    result.name == name
      and result.period == period
      and result.duration == duration
      and result.load == load
      and result.offsets == old offsets
  }

  if find_flaw(period, duration, load, offsets) is some(flaw) { fail InvalidJob { name, flaw } }
  Job { name, period, duration, load, offsets }
}

fn find_flaw(period: Int, duration: Int, load: Int, offsets: Offsets) -> Flaw? {
  if period < 1 { return :period_not_positive }
  if duration < 1 { return :duration_not_positive }
  if load < 0 { return :negative_load }
  if load.checked_mul(duration.ceil_div(period)) is none { return :load_too_large }

  match offsets {
    :anywhere => none
    :between(first, last) => find_offset_flaw([first, last], period)
    :one_of(listed) => find_offset_flaw(listed, period)
    :fixed(offset) => find_offset_flaw([offset], period)
  }
}

fn find_offset_flaw(offsets: [Int], period: Int) -> Flaw? {
  if offsets.is_empty() { return :no_offsets }
  :offset_outside_period(try offsets.first_where(offset => not (0 <= offset < period)))
}

// The claims on schedules and collisions rely on this, so it has its own, in other terms.
pub fn Job.permits(self, offset: Int) -> Bool {
  claim result
    == (0 <= offset < @period and match @offsets {
      :anywhere => true
      // Counting up from the first, and round the period, it comes no later than the last.
      :between(first, last) => phase_of(offset - first, @period) <= phase_of(last - first, @period)
      :one_of(listed) => any one in listed { one == offset }
      :fixed(only) => offset == only
    })

  0 <= offset < @period and match @offsets {
    :anywhere => true
    :between(first, last) if first <= last => first <= offset <= last
    :between(first, last) => first <= offset or offset <= last
    :one_of(listed) => listed.has(offset)
    :fixed(only) => offset == only
  }
}

internal fn Job.earliest_offset(self) -> Int {
  claim @permits(result) and every offset in 0..result { not @permits(offset) }

  match @offsets {
    :anywhere => 0
    :between(first, last) => if first <= last { first } else { 0 }
    :one_of(listed) => {
      var earliest = listed[0]
      for offset in listed { earliest = min(earliest, offset) }
      earliest
    }
    :fixed(only) => only
  }
}

// Says whether each offset in the period is permitted, without searching a list once for each.
internal fn Job.permitted_table(self) -> List<Bool> {
  claim result.size == @period
  claim every offset in 0..@period { result[offset] == @permits(offset) }

  :one_of(listed) = @offsets else return List.filled_by(@period, offset => @permits(offset))
  var is_permitted = List.filled(@period, false)
  for offset in listed { is_permitted[offset] = true }
  is_permitted
}

// The definitions that the claims use for a job's runs and load. The runs that are under way at a
// tick are those that have started by then, less those that had started a whole duration earlier.
pub spec fn Job.runs_at(self, offset: Int, tick: Int) -> Int {
  lap_of(tick - offset, @period) - lap_of(tick - offset - @duration, @period)
}

pub spec fn Job.exact_load(self, offset: Int, tick: Int) -> Int { @load * @runs_at(offset, tick) }

// The most load that the job makes at once.
pub spec fn Job.exact_height(self) -> Int { @load * most_runs(@period, @duration) }

// These tie those definitions to what a run is. The run that starts in each lap is under way just
// from its start until its duration is over.
pub proof fn counts_runs_under_way(job: Job, offset: Int, tick: Int, lap: Int) {
  spec start = offset + lap * job.period
  spec latest = lap_of(tick - offset, job.period)
  claim (start <= tick < start + job.duration)
    == (latest - job.runs_at(offset, tick) < lap <= latest)
}

pub proof fn height_is_highest_load(job: Job, offset: Int, tick: Int) {
  claim 0 <= job.exact_load(offset, tick) <= job.exact_height()
  claim job.exact_load(offset, offset) == job.exact_height()
}

// A job's load is a steady part, with a burst of `load` on top for the first few ticks of each
// run. The steady part is 0 unless a run lasts a whole period or more.
internal fn Job.steady_load(self) -> Load { @load * (@duration / @period) }

internal fn Job.burst_length(self) -> Int { @duration % @period }

internal spec fn Job.is_bursting(self, offset: Int, tick: Int) -> Bool {
  phase_of(tick - offset, @period) < @duration % @period
}

internal proof fn load_is_steady_plus_burst(job: Job, offset: Int, tick: Int) {
  claim job.exact_load(offset, tick)
    == job.load * (job.duration / job.period)
      + if job.is_bursting(offset, tick) { job.load } else { 0 }

  runs_are_steady_plus_burst(job, offset, tick)
}

internal proof fn runs_are_steady_plus_burst(job: Job, offset: Int, tick: Int) {
  claim job.runs_at(offset, tick)
    == job.duration / job.period + if job.is_bursting(offset, tick) { 1 } else { 0 }
}

internal fn Job.height(self) -> Load {
  claim result == @exact_height()

  @load * @duration.ceil_div(@period)
}

// The load that this job makes at a tick, if it has this offset.
internal fn Job.load_at(self, offset: Int, tick: Int) -> Load {
  require 0 <= offset < @period
  claim result == @exact_load(offset, tick)

  proof load_is_steady_plus_burst(self, offset, tick)
  proof modular.whole_cycles_keep_phase(tick, offset, @period, @period)
  since_start = (tick.floor_mod(@period) - offset).floor_mod(@period)
  @steady_load() + if since_start < @burst_length() { @load } else { 0 }
}

// A job is pinned if it permits just one offset, whether that's written as `:fixed` or in another
// way. This may go through the whole of a list.
internal fn Job.is_pinned(self) -> Bool {
  claim result == @has_one_place()

  // If the job isn't pinned, these are two offsets that show it.
  prove match @offsets {
    :anywhere => @permits(0) and @permits(@period - 1)
    :between(first, last) => @permits(first) and @permits(last)
    :one_of(listed) => @permits(listed[0]) and every offset in listed { @permits(offset) }
    :fixed(_) => true
  }

  match @offsets {
    :anywhere => @period == 1
    :between(first, last) => first == last
    :one_of(listed) => listed.all(offset => offset == listed[0])
    :fixed(_) => true
  }
}

// A job that's pinned or has no burst makes the same load at every offset that it permits.
internal fn Job.needs_search(self) -> Bool {
  claim result == (@duration % @period != 0 and not @has_one_place())

  @burst_length() > 0 and not @is_pinned()
}

// The definition that the claims use for a pinned job. Callers' own claims know it by this name.
pub spec fn Job.has_one_place(self) -> Bool {
  every offset in 0..@period {
    every other in 0..@period {
      if @permits(offset) and @permits(other) { offset == other }
    }
  }
}

// A job that's waiting to be placed. A sort compares each job many times, so this saves going
// through its list of offsets for each comparison.
internal type Waiting { internal readonly job: read Job, is_pinned: Bool }
  claim @is_pinned == @job.has_one_place()

internal fn Waiting.new(job: Job) -> Waiting { Waiting { job, is_pinned: job.is_pinned() } }

// The order in which a batch is placed. Pinned jobs go first, since they can't steer round the
// others. After that the highest come first, and among those the ones that run for most of their
// time. Names settle a tie, so it doesn't matter how the batch was listed.
internal fn Waiting.goes_before(self, other: Waiting) -> Bool {
  claim result == @job.has_priority_over(other.job)

  a = @job
  b = other.job
  (not @is_pinned, -a.height(), -i128(a.duration) * b.period, a.name[..])
    < (not other.is_pinned, -b.height(), -i128(b.duration) * a.period, b.name[..])
}

// The definition that the claims use for that order.
pub spec fn Job.has_priority_over(self, other: Job) -> Bool {
  if @has_one_place() != other.has_one_place() {
    @has_one_place()
  } else if @exact_height() != other.exact_height() {
    @exact_height() > other.exact_height()
  } else if @runs_more_than(other) or other.runs_more_than(self) {
    @runs_more_than(other)
  } else {
    @name < other.name
  }
}

// Whether duration / period is the larger fraction.
pub spec fn Job.runs_more_than(self, other: Job) -> Bool {
  @duration * other.period > other.duration * @period
}

// A sort is only right if its comparison is an order.
internal proof fn priority_is_an_order(a: Job, b: Job, c: Job) {
  claim not (a.has_priority_over(b) and b.has_priority_over(a))
  claim if a.has_priority_over(c) { a.has_priority_over(b) or b.has_priority_over(c) }
}
