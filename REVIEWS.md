# Reviews

## 2027-01-07, at 82ea79f
I found no wrong answer, and one bug of speed.

### What I tried
All of it went through a separate program that adds the package, in an optimized build.
- 80,000 random additions, batches, moves, removals, updates, plans and collision checks, against a brute-force model written for this review. They had many ties, overlapping runs, ranges that go round the period, loads of 0, empty and non-ASCII names, tight cycle limits, and loads, durations and ticks at the ends of Int. Every answer agreed, and so did the schedule after each call.
- The ticket's updates, README.md's examples, periods of 2^63 - 1, and altering a job or a placement from outside, which doesn't compile.
- Time and memory: 1,000 jobs over a week of seconds in about ten shapes of fleet, removing 60,000 jobs, collisions among 20,000, and cycles of 10,000,000 and 100,000,000 ticks. Adding and planning kept to README.md's figures.

### Bugs
**1. Finding collisions takes minutes if the jobs with long `:one_of` lists are listed last.** Ticks are seconds. There are 900 daily jobs, and 100 weekly ones that may start from 9 to 5 on weekdays, which only `:one_of` can say.

```stet
hours = List.filled_by(144_000, i => i / 28_800 * 86_400 + 32_400 + i % 28_800)
daily = List.filled_by(900, i => Job("d{i}", 86_400, 600))
weekly = List.filled_by(100, i => Job("w{i}", 604_800, 600, offsets: :one_of(hours)))
_ = stagger.unavoidable_collisions(daily + weekly)
```

- **Right:** an empty list, in seconds. The same jobs listed as `weekly + daily` take 12 s, and `add_all` places them all in 2 s. README.md says that the package copes with lists of 500,000 offsets. It does say that each pair goes through the lists again, but not that the order of the jobs matters.
- **Seen:** an empty list, after 270 s. With 200 jobs of each kind, and the daily ones `:between(32_400, 61_199)`, it took 102 s against 14 s.

### Known gaps, for the owner to decide
README.md or NOTES.md names each of these, so none is counted as a bug.
- **A plan with a high limit can take minutes and come back empty.** Take 1,000 jobs (604,800, 600, 1), with job `i` moved to `i / 2 * 600`, and two more (604,800, 60, 1) fixed at 600,000. Those two hold the peak at 2, so every step is dropped. `plan_moves(10)` took 9 s, and `plan_moves(1000)` took 413 s.
- **A high `max_cycle` can use up the memory, and end the caller's program.** Adding one job with a period of 100,000,000 took 4.6 GB, even with just one permitted offset, written `:between(5, 5)`. At that rate the highest limit needs about 45 GB, which I didn't run.
- **A `max_cycle` of 0 panics in the caller,** as it might if it came from a setting. `CycleLimit.of` avoids that.
- **Making a job run more often can be refused.** A job at 45 can't be updated from a period of 60 to one of 30, though "a report runs more often" is the ticket's own example. Moving it to 15 first works. This is NOTES.md's first open question.
- **A batch can leave a peak that's easy to avoid.** `a` (60, 10, 5) and `b` (60, 10, 4, between 0 and 5) get 0 and 5, for a peak of 9, where 5 is possible. A plan of one move mends that, and also NOTES.md's example with periods 4, 4 and 2.

## 2027-01-07, a second review, at 7beab27
I found no wrong answer, and one more bug of speed. The code is as it was for the review above, so that one's bug is still open.

### What I tried
All of it went through separate programs that add the package. Times are from an optimized build.
- 2,600 random fleets with cycles of up to 1,440 ticks and loads around 2^31, 2^32 and 2^53, against a new model in Python. They had batches, collision checks, moves, removals, updates and 9,000 plans. Every answer agreed, in an ordinary build and a release, as did the quarter of them that I also ran in a development build.
- README.md's way round an update that's refused for its offset, 4,500 times. It always worked.
- Known answers: 1,000 fleets cut from a timeline so that a peak of 1 is possible. No collision was reported, and moving the jobs to their known offsets always gave a peak of 1.
- Changing one thing: shuffling a batch and multiplying its loads by 10^15 changed no move in 1,500 plans that had no limit. None had over 13 moves.
- Planning time for 4,600 fleets of shorter jobs with one weekly job, which found the bug below. Memory for adding and planning at the default limit kept to README.md's figures.
- Reading a `Job` from JSON or a `Schedule` from bytes, to get round their checks, doesn't compile. A caller can write `Offsets` as JSON.

### Bugs
**1. Planning ten moves takes minutes if a fleet of frequent jobs has one rare job.** Ticks are seconds, and the audit runs every 90 days, which is within the default `max_cycle`.

```stet
syncs = List.filled_by(900, i => Job("sync{i}", 900, 420))
reports = List.filled_by(100, i => Job("report{i}", 3_600, 300, 10, :between(0, 900)))
var schedule = Schedule.new()
_ = schedule.add_all(syncs + reports + [Job("audit", 7_776_000, 600)])
_ = schedule.plan_moves(10)
```

- **Right:** six moves that take the peak from 691 to 661, in seconds. Without the audit, the same six moves take 0.1 s. README.md does warn that some steps are slower, but says that "at worst each step would take about one and a half times as long as adding the jobs". Adding them takes 0.3 s, so ten steps should take about 5 s at worst.
- **Seen:** those six moves, after 302 s, which is a thousand times as long as adding. With a weekly audit it took 16 s, against 0.04 s for adding.
- **Other fleets do it too.** 500 jobs (3,600, 20, 10) and 500 jobs (600, 180, 1), with the same audit, took 243 s to give an empty plan. Of 4,000 ordinary fleets of 1,000 jobs and a weekly one, about a tenth took ten times as long to plan as to add, or more.

### Known gaps, for the owner to decide
README.md names each of these, so none is counted as a bug.
- **One rare job that goes in first makes a whole batch slow.** A batch of 10,000 jobs with periods of 300, 900 or 3,600 and loads of 1, and one job (7,776,000, 600, 1), took 0.6 s. With that one job `:fixed(0)`, it took 455 s. README.md says that each addition takes time in proportion to the cycle, but a caller may not expect that pinning a job changes the time.
- **A batch and a plan together can leave twice the lowest peak.** Of the 1,000 fleets that could have a peak of 1, 754 got it from `add_all`, 111 more from a plan, and 135 stayed at 2. One has five jobs of load 1: (60, 5), (120, 47), (120, 8), (120, 48) and (120, 7). Its plan is empty, though offsets 55, 0, 47, 60 and 108 give a peak of 1.
- **In seconds, a weekly job and a 30-day job can't share a default schedule.** Their cycle is 18,144,000 ticks, so the second is refused. The message does name `max_cycle`.
