# Notes

## Rules that must always hold
1. No job makes the package panic or hang. `Job(…)` accepts just the valid ones.
2. My job never has an offset that I didn't permit. Writing the same permitted offsets in another way changes no job's offset.
3. A job moves, goes or changes only when I ask for that job by name, and the jobs keep their order in the placements. A move changes just its offset. An update changes just its description, and never adds a job. A job always shows its latest description as I wrote it, so updating it to what it already is, is accepted and changes nothing.
4. When my job is added, it gets the permitted offset where it meets the lowest load, then the least in total, and then the earliest. So no other would give a lower peak with the jobs that are there then.
5. In a batch, every pinned job (one that permits just one offset) goes in before all the others. After that the most demanding go first, however I listed them.
6. After any calls, the peak, the loads and the cycle are exactly those of the jobs that remain, as they're now described, and nothing else counts toward an offset, a plan or a refusal. The load reaches the peak and never goes over it, and the jobs that are named add up to it.
7. A refusal changes nothing, and gives me the job's name and a true reason. A call is refused just in these cases:
   - Adding a job or a batch: a name that's taken, a cycle over my limit, or loads that don't fit in an Int.
   - A move: an unknown name, or an offset that the job doesn't permit.
   - A removal: an unknown name.
   - An update: an unknown name, a present offset that the new description doesn't permit, a cycle over my limit, or loads that don't fit in an Int. The old description doesn't count toward those.
8. A plan is the one that the four steps in README.md's "Lowering the peak" give. If I make its moves in order, each is accepted and gives exactly the peak that it states. The peak never rises on the way, and a plan that isn't empty ends lower than it began.
9. After a restart, my jobs go back in at their saved offsets, and make the same load.
10. Two jobs are said to collide unavoidably just when no permitted offsets keep them apart, and each such pair is listed once. Listing my jobs in another order doesn't make finding those much slower.
11. A rare job doesn't make each of my frequent jobs pay for its cycle in a batch or a plan, whether it goes in first, goes in last or is there already.
12. A pinned job needs no more memory than a `:fixed` one, however it's written. Once the pinned jobs reach the peak by themselves, a plan comes back promptly, whatever its limit.

## Other rules
- A job has always been repeating, so a run that crosses the end of the cycle also counts at tick 0.
- Names are compared byte for byte, and may be empty.
- A job with a load of 0 is never named in the peak, but it still runs, so it can collide.
- If a job could be refused for several reasons, it gets the first in the order of rule 7.
- A job looks only at the jobs before it, and leaves no room for the rest of its batch. One-tick jobs with periods 4, 4 and 2 and loads 3, 3 and 2 get offsets 0, 1 and 0, for a peak of 5, though 0, 2 and 1 would give 3.
