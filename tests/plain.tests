// Small jobs to draw, and a plain model that plays their runs out tick by tick. It only uses the
// package to turn a drawn job into a real one.
import stagger { Job, Offsets }

// Every drawn period divides this.
pub const horizon = 60

pub type Period = Int where 1 <= it <= 6
pub type Length = Int where 1 <= it <= 8
pub type Weight = Int where 0 <= it <= 5
pub type Pick = Int where 0 <= it <= 5
pub type Choice = anywhere | between(Pick, Pick) | one_of(Pick, Pick, Pick) | fixed(Pick)

pub data Drawn { period: Period, duration: Length, load: Weight, choice: Choice }
pub type DrawnJobs = List<Drawn> where it.size <= 8

pub fn Drawn.job(self, name: Str) -> Job {
  offsets: Offsets = match @choice {
    :anywhere => :anywhere
    :between(first, last) => :between(first % @period, last % @period)
    :one_of(a, b, c) => :one_of([a % @period, b % @period, c % @period])
    :fixed(offset) => :fixed(offset % @period)
  }

  Job(name, @period, @duration, @load, offsets)
}

pub fn named(drawn: [Drawn], prefix: Str) -> List<Job> {
  List.filled_by(drawn.size, index => drawn[index].job("{prefix} {index}"))
}

pub fn permitted(job: Job) -> List<Int> {
  match job.offsets {
    :anywhere => List.filled_by(job.period, offset => offset)
    :between(first, last) => {
      var offsets: List<Int> = [first], at = first
      while at != last {
        at = (at + 1) % job.period
        offsets.push(at)
      }

      offsets
    }
    :one_of(listed) => listed
    :fixed(offset) => [offset]
  }
}

// Returns these loads with the job's runs added. The job started long before tick 0.
pub fn with_runs(take loads: List<Int>, job: Job, offset: Int) -> List<Int> {
  var sums = take loads, start = offset - job.duration * job.period
  while start < sums.size {
    for tick in max(start, 0)..min(start + job.duration, sums.size) { sums[tick] += job.load }
    start += job.period
  }

  sums
}

pub fn idle() -> List<Int> { List.filled(horizon, 0) }

pub fn highest(loads: [Int]) -> Int { loads.max() else panic("there are no ticks") }
