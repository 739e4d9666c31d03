# Notes

## Open questions about the spec
- **Should a job with just one permitted offset go in first, as a fixed one does?** Here it doesn't, since the spec puts the most demanding first. So a job of load 9 can land on one of load 5 that has `:one_of([0])` or `:between(0, 0)`, for a peak of 14, where `:fixed(0)` gives 9. The alternative is to count all three as fixed, which would change some batches' offsets.
- **Should a job leave room for the rest of its batch?** Here it only looks at the jobs before it. One-tick jobs with periods 4, 4 and 2 and loads 3, 3 and 2 get offsets 0, 1 and 0, for a peak of 5. Offsets 0, 2 and 1 also keep to the spec, and give 3. The alternative is to look ahead when offsets tie, which takes more time.
- **Which job is the "most demanding"?** Here it's the one that adds the most load at once, and then the one that runs for the larger share of its period. On random sets of jobs, that gave slightly lower peaks than going by average load.
- **How does an existing job come back after a restart?** The caller gives it a `:fixed` offset. Such jobs go in ahead of even the most demanding ones, since a job that went before them couldn't steer clear of them.
- **How long a cycle is "too long"?** More than 10,000,000 ticks, unless the caller chooses another limit.
- **May a run last longer than its period?** Yes. Its runs then overlap and their loads add up. No run is taken to be skipped or queued.
- **Which load does a job "meet" when its runs overlap?** It's always running, so just the ticks at which it has the most runs count. That only settles the choice among offsets that give the same peak.
- **What if two jobs that are checked for collisions share a name?** They're judged as two jobs, so a name can be paired with itself, and two entries can read alike. Dropping one would hide a real collision. A schedule refuses the second of them.

## Rules that must always hold
1. Adding a job never moves a job that I already have.
2. My job only gets an offset that I permitted.
3. No other permitted offset would have given a lower peak, with the jobs that were placed before mine.
4. The peak is exact: the load reaches it and never goes over it, and the jobs that are named add up to it.
5. A cycle that's over my limit is refused, and a refusal changes nothing.
6. Two jobs are said to collide unavoidably just when no permitted offsets keep them apart, and each such pair is listed once.
7. Of the offsets that I permitted, my job gets the one where it meets the lowest load, then the least in total, and then the earliest.
8. No job makes the package panic or hang. `Job(…)` accepts just the valid ones.
9. In a batch, the fixed jobs go in first and then the most demanding, however I listed them.
10. A job or a batch is refused only for a name that's taken, a cycle over my limit or loads that don't fit in an Int, and the job and the reason that I'm given are true.
11. After a restart, my jobs go back in at their saved offsets, and make the same load.

## Other rules
- A job has always been repeating, so a run that crosses the end of the cycle also counts at tick 0.
- Names are compared byte for byte, and may be empty.
- A job with a load of 0 is never named in the peak, but it still runs, so it can collide.
