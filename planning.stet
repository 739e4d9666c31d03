// Plans a few moves that lower a schedule's peak.

part of stagger

// The job with this name goes from one offset to another, which leaves this peak load.
pub data Move { name: Text, from: Int, to: Int, peak: Int }

// Returns at most `max_moves` moves, to be made in order, and doesn't make them. Each is the best
// after those before it, and the last one lowers the peak.
pub fn Schedule.plan_moves(self, max_moves: Int) -> List<Move> {
  var trial = copy self, moves = List<Move>(), peak = @profile.score().peak, worthwhile = 0
  for _ in 0..max_moves {
    move = trial.next_move() else break
    trial.move(move.name, move.to) catch _ { panic("a planned move is permitted") }
    moves.push(move)
    if move.peak < peak {
      peak = move.peak
      worthwhile = moves.size
    }
  }

  moves.truncate(worthwhile)
  moves
}

// Of the moves that take a job to where it would be added now, returns the one that leaves the best
// score, and then has the first name. It's none if no such move betters the score.
fn Schedule.next_move(self) -> Move? {
  var best: Move? = none, best_score = @profile.score()
  for placed in @placements {
    job = placed.job
    var profile = copy @profile
    profile.remove(job, placed.offset)
    to = profile.best_offset(job)
    profile.add(job, to)
    score = profile.score()
    if score < best_score or (score == best_score and best is some(move) and job.name < move.name) {
      best = Move { name: job.name, from: placed.offset, to, peak: score.peak }
      best_score = score
    }
  }

  best
}
