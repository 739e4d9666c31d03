// The definitions that the claims use for a plan and its steps.

part of stagger

// Whether this is what the four steps in README.md give.
pub spec fn is_plan(start: [Placement], cycle: Int, max_moves: Int, plan: [Move]) -> Bool {
  any steps: Steps {
    are_all_steps(start, cycle, max_moves, steps.moves)
      and is_worthwhile_part(plan, steps.moves, peak_of(start, cycle))
  }
}

// These include steps that are never taken, so unlike a List, they needn't fit in memory.
pub spec data Steps { moves: List<Move> }

// Whether these steps go on until the limit, or until no move would leave a better score.
pub spec fn are_all_steps(start: [Placement], cycle: Int, max_moves: Int, steps: [Move]) -> Bool {
  are_steps(start, cycle, steps)
    and steps.size <= max(max_moves, 0)
    and (steps.size >= max_moves or has_no_next_move(after_moves(start, steps), cycle))
}

// Whether each is the next move, once those before it have been made.
pub spec fn are_steps(start: [Placement], cycle: Int, steps: [Move]) -> Bool {
  every done, move in steps { is_next_move(after_moves(start, steps[..done]), cycle, move) }
}

pub spec fn after_moves(start: [Placement], moves: [Move]) -> [Placement] {
  last = moves.last() else return start
  with_move(after_moves(start, moves[..moves.size - 1]), last.name, last.to)
}

// Whether the plan is the steps up to the last one that lowered the peak.
pub spec fn is_worthwhile_part(plan: [Move], steps: [Move], start_peak: Int) -> Bool {
  plan.is_prefix_of(steps) and every at, step in steps {
    lowers = step.peak < peak_after(steps, at, start_peak)
    if at + 1 == plan.size { lowers } else { at < plan.size or not lowers }
  }
}

pub spec fn peak_after(steps: [Move], count: Int, start_peak: Int) -> Int {
  if steps.get(count - 1) is some(last) { last.peak } else { start_peak }
}

// Whether this is one of the jobs' own moves, betters the score, and beats those of the other jobs.
pub spec fn is_next_move(placements: [Placement], cycle: Int, move: Move) -> Bool {
  score = score_after(placements, cycle, move.name, move.to)
  is_own_move(placements, cycle, move)
    and score < score_of(placements, cycle)
    and every at, other in placements {
      every offset in 0..other.job.period {
        if would_get(placements, cycle, at, offset) {
          other_score = score_after(placements, cycle, other.job.name, offset)
          score < other_score or (score == other_score and move.name <= other.job.name)
        }
      }
    }
}

pub spec fn has_no_next_move(placements: [Placement], cycle: Int) -> Bool {
  every at, placed in placements {
    every offset in 0..placed.job.period {
      if would_get(placements, cycle, at, offset) {
        score_after(placements, cycle, placed.job.name, offset) >= score_of(placements, cycle)
      }
    }
  }
}

// Whether this takes a job from its offset to the one that it would get, and states the true peak.
pub spec fn is_own_move(placements: [Placement], cycle: Int, move: Move) -> Bool {
  move.peak == peak_of(with_move(placements, move.name, move.to), cycle)
    and any at, placed in placements {
      placed.job.name == move.name
        and placed.offset == move.from
        and would_get(placements, cycle, at, move.to)
    }
}

// Whether the job at this position would get this offset if it were added to all the others.
pub spec fn would_get(placements: [Placement], cycle: Int, at: Int, offset: Int) -> Bool {
  0 <= at < placements.size
    and ranking.is_best(loads_of(placements.without(at), cycle), placements[at].job, offset)
}

pub spec fn score_after(placements: [Placement], cycle: Int, name: Str, offset: Int) -> (Int, Int) {
  score_of(with_move(placements, name, offset), cycle)
}

pub spec fn score_of(placements: [Placement], cycle: Int) -> (Int, Int) {
  ranking.score_of(loads_of(placements, cycle))
}

pub spec fn peak_of(placements: [Placement], cycle: Int) -> Int {
  ranking.peak_of(loads_of(placements, cycle))
}
