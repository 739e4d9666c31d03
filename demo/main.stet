// Staggers a server's jobs, and then adds one more. A tick is a minute, and a load is a number of
// database connections.
import stagger { Job, Schedule }

fn print_peak(schedule: Schedule) {
  peak = schedule.peak()
  shares = peak.jobs.map(share => "{share.name} {share.load}").join(" + ")
  Console.print("The peak is {peak.load}, at minute {peak.tick}: {shares}")
}

fn main() {
  jobs = [
    Job("metrics", period: 5, duration: 1, load: 2),
    Job("mail", period: 15, duration: 3, load: 4),
    Job("reindex", period: 60, duration: 10, load: 6),
    Job("billing", period: 60, duration: 4, load: 5, offsets: :one_of([0, 15, 30, 45])),
    Job("backup", period: 24 * 60, duration: 25, load: 8, offsets: :between(22 * 60, 2 * 60)),
  ]

  var schedule = Schedule.new()
  offsets = schedule.add_all(jobs)
  for index, job in jobs {
    Console.print("{job.name} starts at minute {offsets[index]}")
  }

  print_peak(schedule)
  Console.print("Starting them all together would take {jobs.sum(job => job.load)}")

  for pair in stagger.unavoidable_collisions(jobs) {
    Console.print("No offsets keep {pair.first} and {pair.second} apart")
  }

  // The others stay where they are.
  offset = schedule.add(Job("reports", period: 30, duration: 4, load: 5))
  Console.print("reports joins at minute {offset}")
  print_peak(schedule)
}
