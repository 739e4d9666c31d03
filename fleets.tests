// Small fleets to draw, for the tests that look inside a profile.
import ./job { Job, Offsets }
import ./profile { Profile }

// These are all the periods that divide the cycle.
internal const cycle = 12
internal const periods = [1, 2, 3, 4, 6, 12]

internal type Small = Int where 0 <= it < cycle
internal type Weight = Int where 0 <= it <= 3

// A job permits the offsets from its present one to `last`, or all of them if there's no `last`.
internal data Drawn { period: Small, duration: Small, load: Weight, offset: Small, last: Small? }
internal type Fleet = List<Drawn> where it.size <= 4

internal fn Drawn.placed(self) -> (Job, Int) {
  period = periods[@period / 2]
  offset = @offset % period
  offsets: Offsets = if @last is some(last) { :between(offset, last % period) } else { :anywhere }
  (Job("job", period, @duration + 1, @load, offsets), offset)
}

internal fn profile_of(fleet: [Drawn]) -> Profile {
  var whole = Profile.new()
  whole.stretch_to(cycle)
  for drawn in fleet {
    (job, offset) = drawn.placed()
    whole.add(job, offset)
  }

  whole
}
