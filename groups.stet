// Lets frequent jobs share a few passes over a long cycle, where each would have made its own.

part of stagger

// Working on a shorter cycle takes more memory for each tick, so it has to be this much shorter.
const fewest_laps = 8

// The first `size` of some periods, and their least common multiple.
data Group { size: Size, cycle: Ticks }

// Returns as many of the periods as are worth a cycle of their own, which may be none. A pass over
// that cycle for each of them adds up to no more than one pass over the whole.
fn first_group(periods: [Ticks], whole: CycleLimit) -> Group {
  claim result.size <= periods.size and result.cycle <= whole and whole % result.cycle == 0
  claim every period in periods[..result.size] { result.cycle % period == 0 }

  var group = Group { size: 0, cycle: 1 }
  for done, period in periods {
    invariant group.size == done and group.cycle <= whole and whole % group.cycle == 0
    invariant every earlier in periods[..done] { group.cycle % earlier == 0 }

    cycle = common_cycle(group.cycle, period, whole) else break
    if whole % cycle != 0 or whole / cycle < max(done + 1, fewest_laps) { break }
    group = Group { size: done + 1, cycle }
  }

  group
}
