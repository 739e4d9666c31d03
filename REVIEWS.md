# Reviews

## 2027-01-07, at 82ea79f
I found no wrong answer, and one bug of speed.

### What I tried
All of it went through a separate program that adds the package, in an optimized build.
- 80,000 random additions, batches, moves, removals, updates, plans and collision checks, against a brute-force model written for this review. They had many ties, overlapping runs, ranges that go round the period, loads of 0, empty and non-ASCII names, tight cycle limits, and loads, durations and ticks at the ends of Int. Every answer agreed, and so did the schedule after each call.
- The ticket's updates, README.md's examples, periods of 2^63 - 1, and altering a job or a placement from outside, which doesn't compile.
- Time and memory: 1,000 jobs over a week of seconds in about ten shapes of fleet, removing 60,000 jobs, collisions among 20,000, and cycles of 10,000,000 and 100,000,000 ticks. Adding and planning kept to README.md's figures.

### Bugs
**1. Finding collisions takes minutes if the jobs with long `:one_of` lists are listed last.** Ticks are seconds. There are 900 daily jobs, and 100 weekly ones that may start from 9 to 5 on weekdays, which only `:one_of` can say.

```stet
hours = List.filled_by(144_000, i => i / 28_800 * 86_400 + 32_400 + i % 28_800)
daily = List.filled_by(900, i => Job("d{i}", 86_400, 600))
weekly = List.filled_by(100, i => Job("w{i}", 604_800, 600, offsets: :one_of(hours)))
_ = stagger.unavoidable_collisions(daily + weekly)
```

- **Right:** an empty list, in seconds. The same jobs listed as `weekly + daily` take 12 s, and `add_all` places them all in 2 s. README.md says that the package copes with lists of 500,000 offsets. It does say that each pair goes through the lists again, but not that the order of the jobs matters.
- **Seen:** an empty list, after 270 s. With 200 jobs of each kind, and the daily ones `:between(32_400, 61_199)`, it took 102 s against 14 s.

### Known gaps, for the owner to decide
README.md or NOTES.md names each of these, so none is counted as a bug.
- **A plan with a high limit can take minutes and come back empty.** Take 1,000 jobs (604,800, 600, 1), with job `i` moved to `i / 2 * 600`, and two more (604,800, 60, 1) fixed at 600,000. Those two hold the peak at 2, so every step is dropped. `plan_moves(10)` took 9 s, and `plan_moves(1000)` took 413 s.
- **A high `max_cycle` can use up the memory, and end the caller's program.** Adding one job with a period of 100,000,000 took 4.6 GB, even with just one permitted offset, written `:between(5, 5)`. At that rate the highest limit needs about 45 GB, which I didn't run.
- **A `max_cycle` of 0 panics in the caller,** as it might if it came from a setting. `CycleLimit.of` avoids that.
- **Making a job run more often can be refused.** A job at 45 can't be updated from a period of 60 to one of 30, though "a report runs more often" is the ticket's own example. Moving it to 15 first works. This is NOTES.md's first open question.
- **A batch can leave a peak that's easy to avoid.** `a` (60, 10, 5) and `b` (60, 10, 4, between 0 and 5) get 0 and 5, for a peak of 9, where 5 is possible. A plan of one move mends that, and also NOTES.md's example with periods 4, 4 and 2.
