// Jobs to draw, and a plain model that plays their runs out tick by tick. It only uses the
// package to turn a drawn job into a real one.
import stagger { Job, Offsets }

// Every drawn period divides this.
pub const horizon = 360

pub type Weight = Int where 0 <= it <= 5
pub type Pick = Int where 0 <= it < horizon
pub type Choice = anywhere | between(Pick, Pick) | one_of(Pick, Pick, Pick) | fixed(Pick)

// These jobs are nearly always running, and their runs often outlast their periods.
pub type Period = Int where 1 <= it <= 6
pub type Length = Int where 1 <= it <= 8
pub data Busy { period: Period, duration: Length, load: Weight, choice: Choice }

// These are more like real jobs. Their runs are short, and their periods share large factors.
const long_periods = [60, 120, 30, 90, 24, 45, 20, 36, 40, 72, 180, 360]
pub type PeriodIndex = Int where 0 <= it < long_periods.size
pub type Percent = Int where 0 <= it <= 25
pub data Sparse { period: PeriodIndex, percent_running: Percent, load: Weight, choice: Choice }

pub type BusyJobs = List<Busy> where it.size <= 8
pub type SparseJobs = List<Sparse> where it.size <= 8
pub data DrawnJobs { busy: BusyJobs, sparse: SparseJobs }

// A test that calls this runs on the busy jobs, on the sparse ones, and on both together.
pub fn named(drawn: DrawnJobs, prefix: Str) -> List<Job> {
  busy = List.filled_by(drawn.busy.size, index => drawn.busy[index].job("{prefix} busy {index}"))
  sparse = List.filled_by(drawn.sparse.size, index => {
    drawn.sparse[index].job("{prefix} sparse {index}")
  })

  each(busy, sparse, sparse + busy)
}

fn Busy.job(self, name: Str) -> Job {
  Job(name, @period, @duration, @load, @choice.within(@period))
}

fn Sparse.job(self, name: Str) -> Job {
  period = long_periods[@period]
  Job(name, period, 1 + period * @percent_running / 100, @load, @choice.within(period))
}

fn Choice.within(self, period: Int) -> Offsets {
  match self {
    :anywhere => :anywhere
    :between(first, last) => :between(first % period, last % period)
    :one_of(a, b, c) => :one_of([a % period, b % period, c % period])
    :fixed(offset) => :fixed(offset % period)
  }
}

pub fn permitted(job: Job) -> List<Int> {
  match job.offsets {
    :anywhere => List.filled_by(job.period, offset => offset)
    :between(first, last) => {
      var offsets: List<Int> = [first], at = first
      while at != last {
        at = (at + 1) % job.period
        offsets.push(at)
      }

      offsets
    }
    :one_of(listed) => listed
    :fixed(offset) => [offset]
  }
}

// The job with the same permitted offsets, as a list with repeats or else in a form that suits
// them.
pub fn rewritten(job: Job, as_list: Bool) -> Job {
  listed = permitted(job)
  count = Set.of(listed).size
  offsets: Offsets = if as_list {
    :one_of(listed.reversed() + listed)
  } else if count == 1 {
    :fixed(listed[0])
  } else if count == job.period {
    :between(1, 0)
  } else {
    :one_of(listed.sorted())
  }

  Job(job.name, job.period, job.duration, job.load, offsets)
}

// Returns these loads with the job's runs added. The job started long before tick 0.
pub fn with_runs(take loads: List<Int>, job: Job, offset: Int) -> List<Int> {
  var sums = take loads, start = offset - job.duration * job.period
  while start < sums.size {
    for tick in max(start, 0)..min(start + job.duration, sums.size) { sums[tick] += job.load }
    start += job.period
  }

  sums
}

pub fn idle() -> List<Int> { List.filled(horizon, 0) }

pub fn highest(loads: [Int]) -> Int { loads.max() else panic("there are no ticks") }
