// Making a plan's moves gives what the plan says.

part of proved

// If a plan's moves are made in order, each finds its job where it says, is accepted and gives the
// peak that it states. The peak never rises, and a plan that isn't empty ends lower than it began.
pub fn plan_keeps_its_word(edit schedule: Schedule, max_moves: Int) -> Bool fails ChangeRefusal {
  claim succeeds and result

  spec start = schedule.placements
  spec cycle = schedule.cycle()
  plan = schedule.plan_moves(max_moves)
  first_peak = peak_load(schedule)
  var peak = first_peak
  for done, move in plan {
    invariant schedule.placements == stagger.after_moves(start, plan[..done])
    invariant schedule.cycle() == cycle and peak == stagger.peak_of(schedule.placements, cycle)

    proof stagger.next_move_is_sound(schedule.placements, cycle, move)
    if schedule.offset_of(move.name) != move.from { return false }
    schedule.move(move.name, move.to)
    if peak_load(schedule) != move.peak or move.peak > peak { return false }
    peak = move.peak
  }

  plan.is_empty() or peak_load(schedule) < first_peak
}

// The peak that a plan's claims speak of is the one that the schedule reports.
fn peak_load(schedule: Schedule) -> Int {
  claim result == stagger.peak_of(schedule.placements, schedule.cycle())

  peak = schedule.peak()
  spec loads = loads_of(schedule.placements, schedule.cycle())
  spec tick = peak.tick % schedule.cycle()
  prove loads[tick] == peak.load and every load in loads { load <= peak.load }
  peak.load
}
