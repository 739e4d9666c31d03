import ./profile { Profile }

type Small = Int where 0 <= it <= 11
type Weight = Int where 1 <= it <= 3
data Drawn { period: Small, duration: Small, load: Weight, first: Small, last: Small }
type Fleet = List<Drawn> where it.size <= 4

// Every period divides 12, and the job's first permitted offset is its present one.
fn Drawn.placed(self) -> (Job, Int) {
  period = [1, 2, 3, 4, 6, 12][@period / 2]
  offsets: job.Offsets = :between(@first % period, @last % period)
  (Job("job", period, @duration + 1, @load, offsets), @first % period)
}

// A screen that passed too few jobs would spoil a plan, and one that passed too many would slow it.
test "a job passes just when one of its offsets reaches the goal" (mine: Drawn, fleet: Fleet) {
  var others = Profile.new()
  others.stretch_to(12)
  for drawn in fleet {
    (other, offset) = drawn.placed()
    others.add(other, offset)
  }

  (moving, from) = mine.placed()
  profiles = List.filled_by(moving.period, offset => {
    var with_job = copy others
    with_job.add(moving, offset)
    with_job
  })

  permitted = List.filled_by(moving.period, offset => offset).filter(one => moving.permits(one))
  scores = permitted.map(offset => profiles[offset].score())
  fold = Fold(profiles[from], moving.period)
  for peak in 0..=profiles[from].score().peak + 1 {
    for ticks in 0..=12 {
      goal = Score { peak, ticks }
      expect could_reach(fold, moving, from, goal) == scores.any(score => score <= goal)
    }
  }
}
