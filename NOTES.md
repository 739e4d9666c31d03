# Notes

## Open questions about the spec
None.

## Rules that must always hold
1. A job moves or goes only when I ask for that job by name. Adding, updating and planning never move one.
2. My job never has an offset that I didn't permit.
3. When my job is added, no other permitted offset would give a lower peak with the jobs that are there then.
4. The peak is exact: the load reaches it and never goes over it, and the jobs that are named add up to it.
5. A cycle that's over my limit is refused, and a refusal changes nothing.
6. Two jobs are said to collide unavoidably just when no permitted offsets keep them apart, and each such pair is listed once.
7. When my job is added, of the offsets that I permitted it gets the one where it meets the lowest load, then the least in total, and then the earliest.
8. No job makes the package panic or hang. `Job(…)` accepts just the valid ones.
9. In a batch, every job with just one permitted offset goes in before every job that has a choice, and within each group the most demanding go first, however I listed them.
10. A job or a batch is refused only for a name that's taken, a cycle over my limit or loads that don't fit in an Int, and the job and the reason that I'm given are true.
11. After a restart, my jobs go back in at their saved offsets, and make the same load.
12. Writing a job's permitted offsets in another way that permits the same ones changes no job's offset.
13. After any additions, moves, removals and updates, the peak, the loads and the cycle are exactly those of the jobs that remain, as they're now described. Nothing else counts toward an offset, a plan or a refusal.
14. A move or a removal is refused only for an unknown name, or a move for an offset that the job doesn't permit. I'm given the name and the true reason, and nothing changes.
15. A moved job keeps its permitted offsets as I wrote them, and its position in the placements.
16. If I make a plan's moves in order, each is accepted and gives exactly the peak that it states. The peak never rises on the way, and a plan that isn't empty ends lower than it began.
17. Each step of a plan gives a job the offset that it would get if it were added to all the others. Of those moves it's the one that leaves the lowest peak, then the fewest ticks at that peak, and then has the first name.
18. A plan stops at my limit, or when no such move leaves a lower peak or the same peak at fewer ticks. It ends with the last move that lowered the peak.
19. An updated job keeps its offset, and shows its new description as I wrote it. Every job keeps its position in the placements, and all the others are just as they were. An update never adds a job.
20. An update is refused only for an unknown name, a present offset that the new description doesn't permit, a cycle over my limit or loads that don't fit in an Int. The old description doesn't count toward those. I'm given the name and a true reason, and nothing changes.
21. Updating a job to just what it already is, is accepted and changes nothing.
22. A rare job doesn't make each of my frequent jobs pay for its cycle in a batch or a plan, whether it goes in first, goes in last or is there already.
23. Once the jobs that permit just one offset reach the peak by themselves, a plan comes back promptly, whatever its limit.
24. A job with one permitted offset needs no more memory than a fixed one, however that's written.
25. Listing my jobs in another order doesn't make finding their collisions much slower.

## Other rules
- A job has always been repeating, so a run that crosses the end of the cycle also counts at tick 0.
- Names are compared byte for byte, and may be empty.
- A job with a load of 0 is never named in the peak, but it still runs, so it can collide.
- A placed job shows its offsets as the caller wrote them.
- A job looks only at the jobs before it, and leaves no room for the rest of its batch. One-tick jobs with periods 4, 4 and 2 and loads 3, 3 and 2 get offsets 0, 1 and 0, for a peak of 5, though 0, 2 and 1 would give 3.
- The "most demanding" job is the one that makes the most load at once, counting its overlapping runs, and not the one with the highest average load.
- If jobs that are checked for collisions share a name, that name can be paired with itself, and two entries can read alike.
- If an update could be refused for several reasons, it gets the first in the order of rule 20.
- The package has no licence for now.
