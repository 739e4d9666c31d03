// Plans a few moves that lower a schedule's peak.

part of stagger

// The job with this name goes from one offset to another, which leaves this peak load.
pub data Move { name: Text, from: Int, to: Int, peak: Int }

// Returns at most `max_moves` moves, to be made in order, and doesn't make them. Each is the best
// after those before it, and the last one lowers the peak.
pub fn Schedule.plan_moves(self, max_moves: Int) -> List<Move> {
  var trial = copy self, moves = List<Move>(), peak = @profile.score().peak, worthwhile = 0
  for _ in 0..max_moves {
    move = trial.next_move() else break
    trial.move(move.name, move.to) catch _ { panic("a planned move is permitted") }
    moves.push(move)
    if move.peak < peak {
      peak = move.peak
      worthwhile = moves.size
    }
  }

  moves.truncate(worthwhile)
  moves
}

// Of the moves that take a job to where it would be added now, returns the one that leaves the best
// score, and then has the first name. It's none if no such move betters the score.
fn Schedule.next_move(self) -> Move? {
  var best: Move? = none, best_score = @profile.score(), screen = Screen(@profile, 1)
  for at in trying_order(@placements) {
    Placement { job, offset: from } = @placements[at]
    if job.load == 0 { continue }

    // This is the worst score with which the job would take the lead.
    wins_tie = best is some(move) and job.name < move.name
    goal = Score { peak: best_score.peak, ticks: best_score.ticks - Int(not wins_tie) }
    if screen.period() != job.period { screen = Screen(@profile, job.period) }
    if not screen.could_reach(job, from, goal) { continue }

    var profile = copy @profile
    profile.remove(job, from)
    to = profile.best_offset(job)
    profile.add(job, to)
    score = profile.score()
    if score <= goal {
      best = Move { name: job.name, from, to, peak: score.peak }
      best_score = score
    }
  }

  best
}

// Returns the jobs' positions, in an order that only matters for speed. Jobs with the same period
// come together, to share a screen. Among those it's scrambled, since each job that takes the lead
// costs a search, and in a fleet that was added from the lightest up, every job would.
fn trying_order(placements: [Placement]) -> List<Int> {
  keys = List.filled_by(placements.size, at => (placements[at].job.period, scrambled(at)))
  keys.sorted_indexes((a, b) => a < b)
}

// This is Fibonacci hashing.
fn scrambled(position: Size) -> u64 { u64(position) *% 0x9e37_79b9_7f4a_7c15 }
