# stagger
This Stet package chooses when repeating jobs should start, so that they don't all run at once. Jobs that all start on the hour make a spike that nobody intended. You describe your jobs, and the package spreads them out. The jobs that you already have stay where they are until you move them.

It uses a few words throughout:
- Time is counted in whole *ticks*, which may be seconds, minutes or anything else.
- A job starts a *run* once in every *period*, and each run lasts for the job's *duration*.
- A job's *offset* is how far into its period each run starts. That's what the package chooses.
- A job's *load* is how much it uses while it runs, in any unit that you like, such as database connections.
- The *peak* is the highest load that the jobs ever make together. The package tries to keep it low.
- The *cycle* is the time after which all the jobs repeat together, which is the least common multiple of their periods.

## Getting started
Make a project with `stet new . tool empty` if you don't have one, and add the package with `stet add PATH/TO/THIS/FOLDER local/stagger`. Then put this in src/main.stet:

```stet
import local/stagger { Job, Schedule }

fn main() {
  jobs = [
    Job("mail", period: 15, duration: 3, load: 4),
    Job("reindex", period: 60, duration: 10, load: 6),
    Job("ping", period: 7, duration: 1, offsets: :between(2, 5)),
  ]

  var schedule = Schedule.new()
  offsets = schedule.add_all(jobs)
  for index, job in jobs { Console.print("{job.name} starts at tick {offsets[index]}") }

  // A job that's added later moves none of the others.
  offset = schedule.add(Job("report", period: 30, duration: 5, load: 5))
  Console.print("report starts at tick {offset}")

  peak = schedule.peak()
  names = peak.jobs.map(share => share.name).join(" and ")
  Console.print("The peak is {peak.load} at tick {peak.tick}, from {names}")

  for pair in stagger.unavoidable_collisions(jobs) {
    Console.print("No offsets keep {pair.first} and {pair.second} apart")
  }
}
```

`stet run` then prints:

```text
mail starts at tick 10
reindex starts at tick 0
ping starts at tick 2
report starts at tick 13
The peak is 7 at tick 2, from reindex and ping
No offsets keep mail and ping apart
No offsets keep reindex and ping apart
```

Starting all four jobs together would have made a peak of 16. For a longer example, run `stet run demo` in this folder, and read demo/main.stet.

## Jobs
`Job(name, period, duration, load = 1, offsets = :anywhere)` describes a job. With offset `o`, it starts a run at every tick `o + n * period`, and each run makes `load` for `duration` ticks. If runs overlap, their loads add up.

| `offsets` | Permits |
|-|-|
| `:anywhere` | Every offset from 0 to `period - 1`. |
| `:between(first, last)` | Both ends and all between. If `first` is the larger, it goes round the end of the period, as 22 to 2 does for hours. |
| `:one_of([0, 15, 30])` | Just those. |
| `:fixed(offset)` | Just that one, for a job that's already running there. |

A job is *pinned* if it permits just one offset, however that's written. So `:fixed(5)`, `:between(5, 5)`, `:one_of([5])` and `:one_of([5, 5])` all pin a job, and so does a period of 1.

`Job(…)` fails with `InvalidJob` if the period or the duration is under 1, the load is negative or overflows an Int, or the offsets are empty or outside the period.

## Schedules
| Call | What it does |
|-|-|
| `Schedule.new(max_cycle = 10_000_000)` | Makes an empty schedule. `max_cycle` is the longest common cycle that it will examine, and has to be from 1 to 1,000,000,000. |
| `add(job)` | Places a job, and returns its offset. |
| `add_all(jobs)` | Places all of the jobs or none, and returns their offsets in the order that you listed them. |
| `move(name, offset)` | Gives a job any offset that it permits, even its present one or one that raises the peak. It keeps its `offsets` as written, and its position in `placements`. |
| `remove(name)` | Takes a job out. Its load goes, its name is free again, and the cycle becomes that of the jobs that remain. |
| `update(job)` | Replaces the job that has this one's name. It keeps its offset, and its position in `placements`. See "Updating a job". |
| `plan_moves(max_moves)` | Lists a few moves that would lower the peak, and changes nothing. See "Lowering the peak". |
| `peak()` | Returns the highest `load`, the first `tick` that has it, and the `jobs` that make it up there, each with its `name` and `load`. |
| `offset_of(name)`, `placements` | Give one job's offset, or every job with its offset. |
| `cycle()`, `load_at(tick)` | Return the length of the common cycle, and the combined load at any tick. |
| `stagger.unavoidable_collisions(jobs)` | Returns the pairs that will sometimes run together whichever permitted offsets they get, each with its periods' `shared_factor`. It needs no schedule, and the cycle may be of any length. Jobs that share a name are judged as separate jobs, so a name can be paired with itself, and two pairs can read alike. |

`add` and `add_all` fail with `Refusal` if a name is taken, the common cycle would be over `max_cycle`, or all the loads together wouldn't fit in an Int. A batch's refusal names the first job, in the order of placing, that can't go in.

`move` and `remove` fail with `ChangeRefusal`, which has the `name` and a `reason`. That's `:unknown_name`, or for a move `:offset_not_permitted(offset)`, which includes any offset outside the period.

- **Which offset.** A job takes the permitted offset at which its runs meet the lowest load. That gives the lowest peak, and still spreads jobs out below a peak that's elsewhere. A tie goes to the offset that meets the least load in total, and then to the earliest, counting from 0. If a job's runs overlap then it's always running, so just the ticks with the most runs count.
- **Which order.** `add_all` first places the pinned jobs, so that the others can steer round them, and then all the others, however few offsets they permit. Among the pinned jobs, and again among the others, the most demanding goes first. That's the one that makes the most load at once, counting its overlapping runs, whatever its average load. A tie goes to the job that runs for more of its period, and then by name, so the order of your list doesn't change any offset.
- **One job at a time.** Each choice is the best at the moment when the job is added. Moving the jobs before it might give a lower peak still, and jobs that could each avoid the others may still end up meeting.
- **After a restart,** make a new schedule, add the jobs and move each to its saved offset, as under "Bringing in a running fleet". Giving each its saved offset as `:fixed(offset)` restores the same load, but loses its permitted offsets, so it can't be moved.

## Updating a job
```stet
schedule.update(Job("backup", period: 60, duration: 20, load: 5))
```

The period, duration, load and permitted offsets all replace the old ones, so a `load` or `offsets` that you leave out goes back to its default. The job stays where it is even if the peak rises, and you can ask for a plan afterwards. The loads, the peak, the cycle and all later calls go by the new description alone.

`update` fails with `UpdateRefusal`, which has the `name` and a `reason`, and then nothing changes.

| `reason` | When |
|-|-|
| `:unknown_name` | No job has that name. An update never adds one. |
| `:offset_not_permitted(offset)` | The new description doesn't permit the job's present offset, as when a job at 45 is given a period of 30. |
| `:cycle_too_long(max_cycle)` | The common cycle with the other jobs would be over your limit. |
| `:total_load_too_large` | Its load and the other jobs' wouldn't fit in an Int together. |

If the present offset is the trouble, first `move` the job to one that both descriptions permit. If there's none, update it to the description with the longer period but with `:anywhere`, move it, and then update it to what you want.

## Lowering the peak
`plan_moves(max_moves)` returns a list of `Move { name, from, to, peak }`, where `peak` is the peak load after that move. Make them in order, with `move`. The plan is worked out a step at a time, each as if the earlier ones had been made:
1. For each job, find the offset that it would get if it were added now to all the others.
2. Of those moves, take the one that leaves the lowest peak, then the fewest ticks of the cycle at that peak, and then has the first name in byte order.
3. Stop without it if it leaves neither a lower peak nor the same peak at fewer ticks. Stop also at `max_moves`.
4. Drop all the moves after the last one that lowered the peak. If none did, the plan is empty.

A job may appear more than once. A limit of 0 or less gives an empty plan, and there's no upper bound.

A plan needn't reach the lowest possible peak, whatever its limit. It moves one job at a time, and never by way of a higher peak. A larger limit may give a plan where a smaller one gives none.

### Bringing in a running fleet
Add the jobs with the offsets that you really permit, and move each to its present offset. Then plan, and make the moves.

```stet
var schedule = Schedule.new()
_ = schedule.add_all([Job("backup", 60, 20, load: 5), Job("billing", 60, 10, load: 4, offsets: :between(0, 5))])
for (name, offset) in [("backup", 0), ("billing", 5)] { schedule.move(name, offset) }

for move in schedule.plan_moves(5) {
  // Make the same change to the live job here.
  schedule.move(move.name, move.to)
  Console.print("{move.name}: {move.from} to {move.to}, peak {move.peak}")  // backup: 0 to 15, peak 5
}
```

A job's present offset has to be one that it permits, or that move is refused. Each move goes over the whole cycle, so bring in the frequent jobs before you add any rare ones.

## Time and memory
What a call costs depends mostly on the length of the cycle, so use the longest tick that suits your jobs. The times here are from an optimized build, such as `stet build` makes, with ticks of one second.

### What's quick
- **A batch of frequent jobs is quick, even with a rare job among them.** 10,000 jobs that repeat within the hour and one that runs every 90 days take about a second, wherever the rare one comes, and even if it's there already. For a thousand such jobs and the rare one, a plan of ten steps takes 2 to 5 seconds.
- **A refusal is quick,** since it comes before any job is placed.
- **A plan comes back at once when the pinned jobs reach the peak by themselves,** whether they do so at the start or after some moves.
- **Finding collisions is usually quick,** in whatever order you list the jobs. A thousand jobs that each list 3,000 offsets take under a second if they're easily kept apart.

### What's slow, and what to do about it
- **Adding a job takes time in proportion to the cycle.** A thousand jobs over a week take 5 to 10 seconds, or 10 to 30 if they're all weekly. Added one at a time after the rare job, the 10,000 jobs above would take about ten minutes. So use `add_all`, or add the rare jobs last. A batch only gains where jobs that come together in its order have a cycle of their own that's at most an eighth of the schedule's.
- **Moves, removals and updates go over the whole cycle too.** A move takes at most about as long as adding a job that isn't pinned. A removal also goes through the other jobs, and an update takes at most about as long as a removal and such an addition. So move your frequent jobs before you add any rare ones.
- **Each step of a plan looks at every job that could move.** For a thousand jobs over a week, ten steps usually take about 5 seconds, or 10 to 30 if they're all weekly. At worst, each step takes about twice as long as adding the jobs to that cycle one at a time. So ask for a few moves at a time.
- **A plan can spend a long time on steps that it then drops.** If the peak is stuck for any reason but pinned jobs, only your limit or step 3 ends the plan, and a high limit can mean minutes for an empty one. So start with a low limit.
- **Finding collisions looks at every pair of jobs, and may go through their `:one_of` lists for each.** A thousand jobs that each list 3,000 offsets take about 90 seconds if they all collide. So write a range as `:between`, and not as a list.

### Memory
| What needs it | How much |
|-|-|
| A schedule | It keeps 8 bytes for each tick of the cycle. |
| Adding a job that isn't pinned | It briefly needs up to about 50 more bytes for each tick of the job's period. |
| A batch of frequent jobs | It briefly needs up to about 6 more bytes for each tick of the cycle. |
| A plan | It briefly needs a copy of the schedule, and up to about 70 more bytes for each tick of the cycle. |

With a high `max_cycle`, a long cycle can use up a machine's memory and end your program. One job with a period of 100,000,000 ticks needs about 5 GB, or 0.8 GB if it's pinned. So raise the limit only as far as your memory allows.

## What's proved
Stet's prover has checked these for every input. They hold after any additions, moves, removals and updates, and go by the jobs that remain, as they're now described.

**Jobs and schedules**
- No call panics or runs forever, whatever jobs you give it, as long as memory lasts.
- `Job(…)` accepts just the valid jobs, and the flaw that it names is one that the job has.
- Every job's offset is always one that it permits.
- The cycle is the least common multiple of the periods, and is never over your limit.
- The load first reaches the reported peak at the reported tick, and never goes over it. The jobs that are named are those that make load there, once each and in the order that they were placed, and their shares add up to the peak. `load_at` and `offset_of` are exact too.

**Adding jobs**
- A job gets the offset under "Which offset", and no other permitted offset would give a lower peak with the jobs that are there then.
- `add_all` adds just the jobs that you listed, in the order under "Which order", and returns each one's own offset. The order of your list changes neither their offsets nor whether they're refused.
- Writing the same permitted offsets in another way, such as `:between(5, 5)` for `:fixed(5)`, changes neither the offset that any job gets when it's added, nor whether a job, a batch or an update is refused.
- After a restart, a new schedule with the same limit accepts all of your jobs, each `:fixed` at its saved offset. Each keeps its offset, and the load at every tick is as it was.

**Changing jobs**
- Only `move` and `remove` move or drop a job, and just the one that you name. The jobs keep their order.
- Only `update` alters a job's description, and it gives the job with that name just the one that you wrote. Every job keeps its offset and its position, and the others are as they were. Updating a job to what it already is, is accepted and changes nothing.

**Refusals**
- A call is refused in just the cases under "Schedules" and "Updating a job", and a refusal changes nothing.
- A refusal gives the job's name, and a reason that's true of that job. For a batch, that's the first job that can't go in.

**Plans**
- A plan is the one that the four steps under "Lowering the peak" give, and has no more moves than your limit. So stopping early for pinned jobs changes no plan.
- If you make a plan's moves in order, each finds its job at `from`, is accepted and gives the peak that it states. The peak never rises, and a plan that isn't empty ends lower than it began.

**Collisions**
- A pair is reported just when no permitted offsets keep the two apart. Each such pair of your list is reported once, in the list's order, even if names repeat.

### Where the proofs stop
- They don't limit time or memory.
- A `max_cycle` outside its range is checked at run time in your own code, and panics there. For a number from outside, use `stagger.CycleLimit.of(n)`, which gives none instead.
- A job's offset is only proved best at the moment when it's added. It may not be after any later change, and a whole batch or a plan needn't reach the lowest possible peak.
- If several flaws or reasons are true at once, they don't say which one you get. If a name repeats in a batch, the reason can depend on the order of your list.
- They take Stet's standard library on trust, including its sort.

## What's only tested
- **Wording and defaults.** Tests check the wording of the messages, the default `max_cycle` and its range, and which of several true reasons a refusal gives.
- **Ways of writing offsets.** Tests check that writing the same permitted offsets in another way changes no plan.
- **Size.** The package copes with a cycle of 10,000,000 ticks, 60,000 jobs and lists of 500,000 offsets.
- **Time.** Over a week, moving jobs or planning ten moves takes about as long as adding them, and updating them takes less than twice as long. With a rare job among frequent ones, a batch or a step of a plan costs about as much as adding the rare job a few times. A plan takes no more steps once the pinned jobs reach the peak. Putting a batch in order takes about one pass through its `:one_of` lists, and checking a pair for a collision is quick in either order.
- **Memory.** Adding jobs only allocates for the cycle and the new jobs, and a pinned job needs nothing for a search. A refusal only allocates for the jobs that were offered. A move and a refused update allocate next to nothing, and checking a pair for a collision allocates only for its shorter list.
- **Use from another program.** A program that says `must not panic` can add the package and make every call, and the first example above prints what's shown.

The tests also compare the package with a model that plays every run out tick by tick. They draw busy jobs with periods of up to 6 ticks, and jobs with short runs and periods of up to 360.

## Working on the package
Run these commands in this folder.

| Command | What it does |
|-|-|
| `stet run demo` | Runs the demo. |
| `stet test` | Runs the tests in the .tests files, in a few seconds. |
| `stet test --scripts` | Also runs the scripts in test/, which take a few minutes. |
| `stet prove` | Proves the claims. Commit anything that it saves in proofs/found/. |

A change has to pass `stet prove --thorough`, and then `stet test --thorough --scripts`.

There are three kinds of test. A .tests file in this folder can see the package's private code. Those in **tests/** use the package as a caller does, and include the model, which is tests/plain.tests. **test/** has scripts that build and run whole programs, to check large inputs, times and use from another project.

| Where | What's there |
|-|-|
| job.stet, stagger.stet | These say what a job and a schedule are. Start here. |
| adding.stet, batches.stet, changes.stet, peak.stet, planning.stet, collisions.stet | These have the calls, and are parts of stagger.stet. |
| refusals.stet, cycles.stet | These parts have the calls' failures, and the arithmetic of cycles. |
| profile.stet, fold.stet, walks.stet | These keep the load at each tick, over the whole cycle or folded onto a shorter period. |
| search.stet, windows.stet, screen.stet | These find a job's best offset, and rule jobs out of a plan's next move. |
| specs/ | It has the definitions that the claims use, apart from the code that they judge. |
| laws/ | It has the claims that take several calls to state. proved.stet gathers them. |
| proofs/, modular.stet | These have the lemmas that the prover needs. |

NOTES.md lists the rules that every change has to keep.
