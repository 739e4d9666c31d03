import ./fleets { Drawn, Fleet, cycle, profile_of }

// A plan never screens a job that has no load.
type Loaded = Drawn where it.load > 0

// A screen that passed too few jobs would spoil a plan, and one that passed too many would slow it.
test "a job passes just when one of its offsets reaches the goal" (mine: Loaded, fleet: Fleet) {
  others = profile_of(fleet)
  (moving, from) = mine.placed()
  profiles = List.filled_by(moving.period, offset => {
    var with_job = copy others
    with_job.add(moving, offset)
    with_job
  })

  permitted = List.filled_by(moving.period, offset => offset).filter(one => moving.permits(one))
  scores = permitted.map(offset => profiles[offset].score())
  fold = Fold(profiles[from], moving.period)
  for peak in 0..=profiles[from].score().peak + 1 {
    for ticks in 0..=cycle {
      goal = Score { peak, ticks }
      expect could_reach(fold, moving, from, goal) == scores.any(score => score <= goal)
    }
  }
}
