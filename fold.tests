import ./fleets { Drawn, Fleet, periods, profile_of }

fn Fold.parts(self) -> (List<Load>, List<u32>, List<i128>, u32) { (@highs, @ticks, @totals, @laps) }

test "a fold gives the score and the offset that the whole profile does" (
  fleet: Fleet,
  mine: Drawn,
) {
  whole = profile_of(fleet)
  (job, _) = mine.placed()
  for period in periods.filter(period => period % job.period == 0) {
    fold = Fold(whole, period)
    expect fold.score() == whole.score()
    expect fold.best_offset(job) == whole.best_offset(job)
  }
}

test "adding and removing a job are the same before folding as after" (fleet: Fleet, mine: Drawn) {
  (job, offset) = mine.placed()
  for period in periods.filter(period => period % job.period == 0) {
    var fold = Fold(profile_of(fleet), period)
    fold.add(job, offset)
    expect fold.parts() == Fold(profile_of(fleet + [mine]), period).parts()
    fold.remove(job, offset)
    expect fold.parts() == Fold(profile_of(fleet), period).parts()
  }
}

test "folding twice is the same as folding once" (fleet: Fleet) {
  whole = profile_of(fleet)
  for wide in periods {
    for narrow in periods.filter(period => wide % period == 0) {
      expect Fold(whole, wide).narrowed(narrow).parts() == Fold(whole, narrow).parts()
    }
  }
}
