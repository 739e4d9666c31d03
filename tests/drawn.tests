// Jobs and schedules to draw, for the tests that take generated values.
import stagger { Job, Offsets, Schedule }
import ./plain { horizon, permitted }

pub type Weight = Int where 0 <= it <= 5
pub type Pick = Int where 0 <= it < horizon
pub type DrawnOffsets = anywhere | between(Pick, Pick) | one_of(Pick, Pick, Pick) | fixed(Pick)

// These jobs are nearly always running, and their runs often outlast their periods.
pub type Period = Int where 1 <= it <= 6
pub type Length = Int where 1 <= it <= 8
pub data Busy { period: Period, duration: Length, load: Weight, offsets: DrawnOffsets }

// These are more like real jobs. Their runs are short, and their periods share large factors.
const long_periods = [60, 120, 30, 90, 24, 45, 20, 36, 40, 72, 180, 360]
pub type PeriodIndex = Int where 0 <= it < long_periods.size
pub type Percent = Int where 0 <= it <= 25

pub data Sparse {
  period: PeriodIndex,
  percent_running: Percent,
  load: Weight,
  offsets: DrawnOffsets,
}

pub type BusyJobs = List<Busy> where it.size <= 8
pub type SparseJobs = List<Sparse> where it.size <= 8
pub data DrawnJobs { busy: BusyJobs, sparse: SparseJobs }

// A test that calls this runs on the busy jobs, on the sparse ones, and on both together.
pub fn named(drawn: DrawnJobs, prefix: Str) -> List<Job> {
  busy = List.filled_by(drawn.busy.size, index => drawn.busy[index].job("{prefix} busy {index}"))
  sparse = List.filled_by(drawn.sparse.size, index => {
    drawn.sparse[index].job("{prefix} sparse {index}")
  })

  each(busy, sparse, sparse + busy)
}

fn Busy.job(self, name: Str) -> Job {
  Job(name, @period, @duration, @load, @offsets.within(@period))
}

fn Sparse.job(self, name: Str) -> Job {
  period = long_periods[@period]
  Job(name, period, 1 + period * @percent_running / 100, @load, @offsets.within(period))
}

fn DrawnOffsets.within(self, period: Int) -> Offsets {
  match self {
    :anywhere => :anywhere
    :between(first, last) => :between(first % period, last % period)
    :one_of(a, b, c) => :one_of([a % period, b % period, c % period])
    :fixed(offset) => :fixed(offset % period)
  }
}

// The job with the same permitted offsets, as a list with repeats or else in a form that suits
// them.
pub fn rewritten(job: Job, as_list: Bool) -> Job {
  listed = permitted(job)
  count = Set.of(listed).size
  offsets: Offsets = if as_list {
    :one_of(listed.reversed() + listed)
  } else if count == 1 {
    :fixed(listed[0])
  } else if count == job.period {
    :between(1, 0)
  } else {
    :one_of(listed.sorted())
  }

  Job(job.name, job.period, job.duration, job.load, offsets)
}

pub fn renamed(job: Job, name: Str) -> Job {
  Job(name, job.period, job.duration, job.load, job.offsets)
}

// The jobs go in against the order of their names. Each is then moved to one of its first `spread`
// permitted offsets, so a small spread piles them up.
pub fn lumpy(jobs: [Job], spread: Int) -> Schedule {
  var schedule = Schedule.new()
  for index, job in reverse jobs {
    _ = schedule.add(job)
    offsets = permitted(job)
    schedule.move(job.name, offsets[index * 37 % spread % offsets.size])
  }

  schedule
}
