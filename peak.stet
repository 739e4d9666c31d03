// Reports a schedule's highest load, and the jobs that make it up.

part of stagger

// The highest combined load, the first tick from 0 that has it, and the jobs that make it up there,
// in the order that they were placed.
pub data Peak { load: Int, tick: Int, jobs: List<Share> }
pub data Share { name: Text, load: Int }

pub fn Schedule.peak(self) -> Peak {
  // The load first reaches the peak at its tick, and never goes over it.
  claim result.tick >= 0 and combined_load(@placements, result.tick) == result.load
  claim every tick in 0..result.tick { combined_load(@placements, tick) < result.load }
  claim every tick: Int { combined_load(@placements, tick) <= result.load }

  // The jobs that are named are those that make load there, and their shares add up to the peak.
  claim result.jobs.sum(share => share.load) == result.load
  claim every share in result.jobs {
    share.load > 0 and any placed in @placements {
      placed.job.name == share.name
        and placed.job.exact_load(placed.offset, result.tick) == share.load
    }
  }

  claim every placed in @placements {
    placed.job.exact_load(placed.offset, result.tick) == 0
      or any share in result.jobs { share.name == placed.job.name }
  }

  // Each is named once, in the order that they were placed.
  claim result.jobs.map(share => share.name) == names_with_load(@placements, result.tick)

  tick = @profile.peak_tick()
  var shares = List<Share>()
  for done, placed in @placements {
    invariant shares.map(share => share.name) == names_with_load(@placements[..done], tick)

    load = placed.job.load_at(placed.offset, tick)
    if load > 0 { shares.push(Share { name: placed.job.name, load }) }
  }

  Peak { load: @load_at(tick), tick, jobs: shares }
}
