# stagger
Chooses starting offsets for repeating jobs, so that their combined load stays flat and the jobs that you already have keep their places until you move them. Time is in whole ticks, which may be seconds, minutes or anything else.

Add it to your project with `stet add PATH/TO/THIS/FOLDER local/stagger`, and then:

```stet
import local/stagger { Job, Schedule }

fn main() {
  jobs = [
    Job("mail", period: 15, duration: 3, load: 4),
    Job("reindex", period: 60, duration: 10, load: 6),
    Job("ping", period: 7, duration: 1, offsets: :between(2, 5)),
  ]

  var schedule = Schedule.new()
  Console.print("{schedule.add_all(jobs)}")  // [10, 0, 2]
  Console.print("{schedule.add(Job("report", period: 30, duration: 5, load: 5))}")  // 13

  peak = schedule.peak()
  names = peak.jobs.map(share => share.name).join(" and ")
  Console.print("{peak.load} at tick {peak.tick}, from {names}")  // 7 at tick 2, from reindex and ping

  for pair in stagger.unavoidable_collisions(jobs) {
    Console.print("{pair.first} meets {pair.second}")  // mail meets ping, reindex meets ping
  }
}
```

demo/main.stet is a longer example.

## Jobs
`Job(name, period, duration, load = 1, offsets = :anywhere)` describes a job. With offset `o`, it starts a run at every tick `o + n * period`, and each run makes `load` for `duration` ticks. If runs overlap, their loads add up.

| `offsets` | Permits |
|-|-|
| `:anywhere` | Every offset from 0 to `period - 1`. |
| `:between(first, last)` | Both ends and all between. If `first` is the larger, it goes round the end of the period, as 22 to 2 does for hours. |
| `:one_of([0, 15, 30])` | Just those. |
| `:fixed(offset)` | Just that one, for a job that already has its place. |

It fails with `InvalidJob` if the period or the duration is under 1, the load is negative or overflows an Int, or the offsets are empty or outside the period.

## Schedules
| Call | What it does |
|-|-|
| `Schedule.new(max_cycle = 10_000_000)` | Makes an empty schedule. `max_cycle` is the longest common cycle that it will examine, and has to be from 1 to 1,000,000,000. |
| `add(job)` | Places a job, and returns its offset. |
| `add_all(jobs)` | Places all of the jobs or none, and returns their offsets in the order that you listed them. |
| `move(name, offset)` | Gives a job any offset that it permits, even its present one or one that raises the peak. It keeps its `offsets` as written, and its position in `placements`. |
| `remove(name)` | Takes a job out. Its load goes, its name is free again, and the cycle becomes that of the jobs that remain. |
| `update(job)` | Replaces the job that has this one's name. It keeps its offset, and its position in `placements`. See "Updating a job". |
| `plan_moves(max_moves)` | Lists a few moves that would lower the peak, and changes nothing. See "Lowering the peak". |
| `peak()` | The highest `load`, the first `tick` that has it, and the `jobs` that make it up there, each with its `name` and `load`. |
| `offset_of(name)`, `placements` | One job's offset, or every job with its offset. |
| `cycle()`, `load_at(tick)` | The length of the common cycle, and the combined load at any tick. |
| `stagger.unavoidable_collisions(jobs)` | The pairs that will sometimes run together whichever permitted offsets they get, each with its periods' `shared_factor`. It needs no schedule, and the cycle may be of any length. Jobs that share a name are judged as separate jobs, so give each its own if you need to tell the pairs apart. |

`add` and `add_all` fail with `Refusal` if a name is taken, the common cycle would be over `max_cycle`, or all the loads together wouldn't fit in an Int. A batch's refusal names the first job, in the order of placing, that can't go in.

`move` and `remove` fail with `ChangeRefusal`, which has the `name` and a `reason`. That's `:unknown_name`, or for a move `:offset_not_permitted(offset)`, which includes any offset outside the period.

- **Which offset.** A job takes the permitted offset at which its runs meet the lowest load. That gives the lowest peak, and still spreads jobs out below a peak that's elsewhere. A tie goes to the offset that meets the least load in total, and then to the earliest, counting from 0. If a job's runs overlap then it's always running, so just the ticks with the most runs count.
- **Which order.** `add_all` first places the jobs that permit just one offset, so that the others can steer round them. Those are `:fixed(5)`, `:between(5, 5)`, `:one_of([5])` and `:one_of([5, 5])` alike, and any job with a period of 1. Then it places the jobs that have a choice, however small. In each group, the highest load at once goes first. A tie goes to the job that runs for more of its period, and then by name, so the order of your list doesn't change any offset.
- **One job at a time.** Each choice is the best at the moment when the job is added. Moving the jobs before it might give a lower peak still, and jobs that could each avoid the others may still end up meeting.
- **After a restart,** make a new schedule, add the jobs and move each to its saved offset, as under "Bringing in a running fleet". Giving each its saved offset as `:fixed(offset)` restores the same load, but loses its permitted offsets, so it can't be moved.

## Updating a job
```stet
schedule.update(Job("backup", period: 60, duration: 20, load: 5))
```

The period, duration, load and permitted offsets all replace the old ones, so a `load` or `offsets` that you leave out goes back to its default. The job stays where it is even if the peak rises, and you can ask for a plan afterwards. The loads, the peak, the cycle and all later calls go by the new description alone.

`update` fails with `UpdateRefusal`, which has the `name` and a `reason`, and then nothing changes.

| `reason` | When |
|-|-|
| `:unknown_name` | No job has that name. An update never adds one. |
| `:offset_not_permitted(offset)` | The new description doesn't permit the job's present offset, as when a job at 45 is given a period of 30. |
| `:cycle_too_long(max_cycle)` | The common cycle with the other jobs would be over your limit. |
| `:total_load_too_large` | Its load and the other jobs' wouldn't fit in an Int together. |

If the present offset is the trouble, first `move` the job to one that both descriptions permit. If there's none, update it to the description with the longer period but with `:anywhere`, move it, and then update it to what you want.

## Lowering the peak
`plan_moves(max_moves)` returns a list of `Move { name, from, to, peak }`, where `peak` is the peak load after that move. Make them in order, with `move`. The plan is worked out a step at a time, each as if the earlier ones had been made:
1. For each job, find the offset that it would get if it were added now to all the others.
2. Of those moves, take the one that leaves the lowest peak, then the fewest ticks of the cycle at that peak, and then has the first name in byte order.
3. Stop without it if it leaves neither a lower peak nor the same peak at fewer ticks. Stop also at `max_moves`.
4. Drop all the moves after the last one that lowered the peak. If none did, the plan is empty.

A job may appear more than once. A limit of 0 or less gives an empty plan, and there's no upper bound.

- **A plan needn't reach the lowest possible peak,** whatever its limit. It moves one job at a time, and never by way of a higher peak. A larger limit may give a plan where a smaller one gives none.
- **A plan can spend a long time on steps that are dropped,** which take as long as the others. It comes back without any more once the jobs that permit just one offset reach the peak by themselves, at the start or after some moves. If the peak is stuck for any other reason, only your limit or step 3 ends the plan, and a high limit can mean minutes for an empty one.

### Bringing in a running fleet
Add the jobs with the offsets that you really permit, and move each to its present offset. Then plan, and make the moves.

```stet
var schedule = Schedule.new()
_ = schedule.add_all([Job("backup", 60, 20, load: 5), Job("billing", 60, 10, load: 4, offsets: :between(0, 5))])
for (name, offset) in [("backup", 0), ("billing", 5)] { schedule.move(name, offset) }

for move in schedule.plan_moves(5) {
  // Make the same change to the live job here.
  schedule.move(move.name, move.to)
  Console.print("{move.name}: {move.from} to {move.to}, peak {move.peak}")  // backup: 0 to 15, peak 5
}
```

A job's present offset has to be one that it permits, or that move is refused. Each move goes over the whole cycle, so bring in the frequent jobs before you add any rare ones.

## Time and memory
The times are from an optimized build, and ticks are seconds. A job needs no search if it permits just one offset, however that's written.

- **Adding a job** takes time in proportion to the cycle. A thousand jobs over a week take 5 to 10 seconds, or 10 to 30 if they're all weekly. A refusal comes before any job is placed.
- **A batch** is quicker if its jobs are frequent. Jobs that come together in its order, and whose own common cycle is at most an eighth of the schedule's, each take time in proportion to that shorter cycle, and share a few passes over the long one. So 10,000 jobs that repeat within the hour and one that runs every 90 days take about a second, wherever the rare one comes, and even if it's there already. Added one at a time after it, they'd take about ten minutes.
- **A move** takes no longer than about an addition that needs a search, and a removal also goes through the other jobs. An update takes no longer than about a removal and such an addition.
- **Each step of a plan** makes a few passes over the cycle for all the short periods together, and a few for each other period. Then each job that could move takes time in proportion to its own period. That's usually a small part of a search, but about one and a half searches if the job has an offset that would help. A plan also adds up the load of the jobs that permit just one offset, once.
  - For a thousand jobs over a week, ten steps usually take about 5 seconds, or 10 to 30 if they're all weekly. At worst, each step takes about twice as long as adding the jobs to that cycle one at a time.
  - For a thousand jobs that repeat within the hour and one that runs every 90 days, ten steps take 2 to 5 seconds.
- **Finding collisions** looks at every pair of jobs. At worst a pair goes twice through the longer of its `:one_of` lists and sorts the shorter, whichever job is listed first. Most pairs that can stay apart are settled much sooner. A thousand jobs that each list 3,000 offsets take under a second if they're easily kept apart, and about 90 seconds if they all collide.
- **Memory.** A schedule keeps 8 bytes for each tick of the cycle. A search briefly needs up to about 50 more for each tick of the job's period, and a batch of frequent jobs up to about 6 more for each tick of the cycle. Planning briefly needs a copy of the schedule, and up to about 70 more bytes for each tick of the cycle.

## What's proved
These hold after any additions, moves, removals and updates. They go by the jobs that remain, as they're now described.

- No call panics or runs forever, whatever jobs you give it, as long as memory lasts.
- `Job(…)` accepts just the valid jobs, and the flaw that it names is one that the job has.
- Only `move` and `remove` move or drop a job, and just the one that you name. Only `update` alters a job's description, including its permitted offsets. The jobs keep their order, and any refusal changes nothing.
- Every job's offset is always one that it permits.
- When a job is added, no other permitted offset would give a lower peak with the jobs that are there then.
- The offset that it gets is the one under "Which offset": it meets the lowest load, then the least in total, and then is the earliest.
- `add_all` adds just the jobs that you listed, in the order under "Which order", and returns each one's own offset.
- The order in which you list a batch changes neither its jobs' offsets nor whether it's refused.
- Writing the same permitted offsets in another way, such as `:between(5, 5)` for `:fixed(5)`, changes neither the offset that any job gets when it's added, nor whether a job, a batch or an update is refused. That it changes no plan is only tested.
- A job or a batch is refused in just the three cases under "Schedules". The refusal names the first job that can't go in, and its reason is true of that job.
- The load first reaches the reported peak at the reported tick, and never goes over it. The jobs that are named are those that make load there, once each and in the order that they were placed, and their shares add up to the peak. `load_at` and `offset_of` are exact too.
- After a restart, a new schedule with the same limit accepts all of your jobs, each `:fixed` at its saved offset. Each keeps its offset, and the load at every tick is as it was.
- The cycle is the least common multiple of the periods, and is never over your limit.
- A move or a removal is refused just for an unknown name, or a move for an offset that isn't permitted. The refusal gives that name and the true reason.
- An update gives the job with that name just the description that you wrote. Every job keeps its offset and its position, and the others are as they were. Updating a job to what it already is, is accepted and changes nothing.
- An update is refused in just the four cases under "Updating a job". The refusal gives the name and a true reason.
- A plan is the one that the four steps under "Lowering the peak" give, and has no more moves than your limit.
- If you make a plan's moves in order, each finds its job at `from`, is accepted and gives the peak that it states. The peak never rises, and a plan that isn't empty ends lower than it began.
- A pair is reported as a collision just when no permitted offsets keep the two apart. Each such pair of your list is reported once, in the list's order, even if names repeat.

## Where the proofs stop
- They don't limit time or memory. With a high `max_cycle`, a long cycle can use up a machine's memory and end your program. One job with a period of 100,000,000 ticks needs about 5 GB, or 0.8 GB if it permits just one offset.
- A `max_cycle` outside its range is checked at run time in your own code, and panics there. For a number from outside, use `stagger.CycleLimit.of(n)`, which gives none instead.
- A job's offset is only proved best at the moment when it's added. It may not be after any later change, and a whole batch or a plan needn't reach the lowest possible peak.
- If several flaws or reasons are true at once, they don't say which one you get. If a name repeats in a batch, the reason can depend on the order of your list.
- They take Stet's standard library on trust, including its sort.

## What's only tested
- The wording of the messages.
- The default `max_cycle`, and its range.
- That the package copes with a cycle of 10,000,000 ticks, 60,000 jobs and lists of 500,000 offsets.
- That putting a batch in order takes about one pass through its `:one_of` lists.
- That adding jobs only allocates for the cycle and the new jobs, and a refusal only for the jobs that were offered.
- That a move allocates next to nothing, and that over a week, moving jobs or planning ten moves takes about as long as adding them.
- That with a rare job among frequent ones, a batch or a step of a plan costs just a few searches of the cycle.
- That a job with one permitted offset allocates nothing for a search, and that a plan takes no more steps once such jobs reach the peak. That stopping there changes no plan is proved.
- That checking a pair for a collision allocates only for its shorter list, and is quick in either order.
- That updating a thousand weekly jobs takes less than twice as long as adding them, and that a refused update allocates next to nothing.
- That a program which says `must not panic` can add the package and make every call.

The tests also compare the package with a model that plays every run out tick by tick. They draw busy jobs with periods of up to 6 ticks, and jobs with short runs and periods of up to 360.
