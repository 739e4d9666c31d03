// Why a plan can stop once the pinned jobs reach the peak by themselves.

part of stagger

spec fn pinned_load(placements: [Placement], tick: Int) -> Int {
  placements.sum(placed => {
    if placed.job.has_one_place() { placed.job.exact_load(placed.offset, tick) } else { 0 }
  })
}

// Whether these could be a schedule's placements, and the pinned jobs reach this load at some tick.
spec fn is_held_at(placements: [Placement], cycle: Int, load: Int) -> Bool {
  (every placed in placements { placed.job.permits(placed.offset) })
    and placements.all_distinct(placed => placed.job.name)
    and total_height_of(placements) <= Int.max_value()
    and any tick in 0..cycle { pinned_load(placements, tick) >= load }
}

proof fn periods_make_pinned_load(
  schedule: Schedule,
  pinned: [Placement],
  by_period: [List<Placement>],
) {
  require is_permutation(pinned, schedule.placements.filter(placed => placed.job.is_pinned()))
  require by_period.flat_map(same_period => same_period) == pinned
  claim by_period.sum(same_period => total_height_of(same_period)) <= Int.max_value()
  claim repeat_after(pinned, schedule.cycle())
  claim every placed in pinned { placed.job.permits(placed.offset) }
  claim every tick: Int {
    by_period.sum(same_period => combined_load(same_period, tick))
      == pinned_load(schedule.placements, tick)
  } by {
    sum_by_pieces(pinned, by_period, placed => placed.job.exact_load(placed.offset, tick))
    permutation_sum(
      pinned,
      schedule.placements.filter(placed => placed.job.is_pinned()),
      placed => placed.job.exact_load(placed.offset, tick),
    )
    filter_sum(
      schedule.placements,
      placed => placed.job.is_pinned(),
      placed => placed.job.exact_load(placed.offset, tick),
    )
  }

  prove repeat_after(schedule.placements, schedule.cycle())

  sum_by_pieces(pinned, by_period, placed => placed.job.exact_height())
  permutation_sum(
    pinned,
    schedule.placements.filter(placed => placed.job.is_pinned()),
    placed => placed.job.exact_height(),
  )
  filter_sum(
    schedule.placements,
    placed => placed.job.is_pinned(),
    placed => placed.job.exact_height(),
  )
  prove every placed in schedule.placements { placed.job.exact_height() >= 0 }
}

proof fn pinned_load_is_part(placements: [Placement], tick: Int) {
  claim 0 <= pinned_load(placements, tick) <= combined_load(placements, tick)
}

// A step never moves a pinned job, so it leaves at least their load.
proof fn step_is_held(placements: [Placement], cycle: Int, load: Int, move: Move) {
  require is_held_at(placements, cycle, load), is_own_move(placements, cycle, move)

  spec moved = with_move(placements, move.name, move.to)
  claim is_held_at(moved, cycle, load) and move.peak >= load

  prove every at, placed in placements {
    moved[at].job == placed.job and (moved[at] == placed or not placed.job.has_one_place())
  }

  prove every tick in 0..cycle {
    pinned_load(moved, tick) == pinned_load(placements, tick)
      and pinned_load(moved, tick) <= move.peak
  } by {
    pinned_load_is_part(moved, tick)
    prove loads_of(moved, cycle)[tick] == combined_load(moved, tick)
  }
}

proof fn peak_fits(placements: [Placement], cycle: Int, name: Str, offset: Int) {
  require total_height_of(placements) <= Int.max_value()

  spec moved = with_move(placements, name, offset)
  claim peak_of(moved, cycle) <= Int.max_value()

  prove every tick in 0..cycle { combined_load(moved, tick) <= Int.max_value() } by {
    load_is_within_heights(moved, tick)
  }
}

// Whether no job among the first `count` has a move that beats this one.
spec fn leads(placements: [Placement], cycle: Int, count: Int, best: Move?) -> Bool {
  every at, other in placements {
    every offset in 0..other.job.period {
      if at < count and would_get(placements, cycle, at, offset) {
        best is some(move)
          and (score_after(placements, cycle, move.name, move.to), move.name)
            <= (score_after(placements, cycle, other.job.name, offset), other.job.name)
      }
    }
  }
}

// The steps that aren't taken have to exist all the same. This finds the best of the first `count`
// jobs' moves.
spec fn leading_move(placements: [Placement], cycle: Int, count: Int) -> Move? {
  require 0 <= count <= placements.size, total_height_of(placements) <= Int.max_value()
  claim if result is some(move) { is_own_move(placements, cycle, move) }
  claim leads(placements, cycle, count, result)
  decreases count

  if count == 0 { return none }
  best = leading_move(placements, cycle, count - 1)
  Placement { job, offset: from } = placements[count - 1]
  to = range_list(0, job.period)
      .first_where(offset => would_get(placements, cycle, count - 1, offset))
    else return best
  prove every offset in 0..job.period {
    if would_get(placements, cycle, count - 1, offset) { offset == to }
  }

  score = score_after(placements, cycle, job.name, to)
  if best is some(move)
      and (score_after(placements, cycle, move.name, move.to), move.name) <= (score, job.name) {
    return best
  }

  proof peak_fits(placements, cycle, job.name, to)
  Move { name: job.name, from, to, peak: score.0 }
}

// However the steps would go on from here, none would lower the peak.
proof fn later_steps_are_dropped(
  start: [Placement],
  cycle: Int,
  max_moves: Int,
  steps: [Move],
  plan: [Move],
  lowest: Int,
) {
  spec now = after_moves(start, steps)

  require are_steps(start, cycle, steps), steps.size <= max(max_moves, 0)
  require is_worthwhile_part(plan, steps, peak_of(start, cycle)), is_held_at(now, cycle, lowest)
  require peak_after(steps, steps.size, peak_of(start, cycle)) == peak_of(now, cycle)
  require steps.size >= max_moves or has_no_next_move(now, cycle) or peak_of(now, cycle) <= lowest

  claim is_plan(start, cycle, max_moves, plan)

  decreases max(max_moves - steps.size, 0)

  spec goes_on = steps.size < max_moves and not has_no_next_move(now, cycle)
  if goes_on and leading_move(now, cycle, now.size) is some(move) {
    step_is_held(now, cycle, lowest, move)
    next_move_is_sound(now, cycle, move)
    spec longer = steps + [move]
    later_steps_are_dropped(start, cycle, max_moves, longer, plan, lowest)
  }
}
