// Planning moves.
import stagger { Job, Move, Offsets, Peak, Schedule, Share }

fn move(name: Str, from: Int, to: Int, peak: Int) -> Move { Move { name, from, to, peak } }

test "a plan changes nothing, and making its move lowers the peak" {
  var schedule = Schedule.new()
  batch = [Job("big", 60, 20, 5), Job("billing", 60, 10, 4, :between(0, 5))]
  expect schedule.add_all(batch) == [0, 0]
  expect schedule.plan_moves(5) == [move("big", 0, 10, 5)]
  expect schedule.plan_moves(each(0, -1, Int.min_value())).is_empty()
  expect schedule.peak().load == 9

  schedule.move("big", 10)
  expect schedule.peak().load == 5 and schedule.peak().tick == 10
  expect schedule.placements.map(placed => "{placed.job.name} at {placed.offset}")
    == ["big at 10", "billing at 0"]
  expect schedule.plan_moves(5).is_empty()
}

test "a plan's limit may be the largest Int" {
  var schedule = Schedule.new()
  expect schedule.add_all([Job("a", 4, 1, 3), Job("b", 4, 1, 3), Job("c", 2, 1, 2)]) == [0, 1, 0]
  expect schedule.peak().load == 5
  expect schedule.plan_moves(Int.max_value()) == [move("a", 0, 3, 3)]
}

test "the move that leaves the lowest peak goes first, and names settle a tie" {
  var schedule = Schedule.new()
  names = ["a", "b", "c", "d"]
  _ = schedule.add_all(names.map(name => Job(name, 60, 10, if name == "d" { 6 } else { 4 })))
  for name in names { schedule.move(name, 0) }
  expect schedule.peak().load == 18

  moves = [move("d", 0, 10, 12), move("a", 0, 20, 8), move("b", 0, 30, 6)]
  expect schedule.plan_moves(10) == moves
  expect schedule.plan_moves(2) == moves[..2]
}

test "a move that only leaves fewer ticks at the peak is kept if a later one lowers it" {
  var schedule = Schedule.new()
  _ = schedule.add_all([
    Job("p", 12, 2, 3, :fixed(0)),
    Job("q", 12, 2, 3, :fixed(6)),
    Job("x", 12, 1, 2),
    Job("y", 12, 2, 2),
  ])

  schedule.move("x", 0)
  schedule.move("y", 6)
  expect schedule.peak().load == 5
  expect List.filled_by(12, tick => tick).filter(tick => schedule.load_at(tick) == 5) == [0, 6, 7]
  expect schedule.plan_moves(1).is_empty()
  expect schedule.plan_moves(2) == [move("y", 6, 2, 5), move("x", 0, 4, 3)]
}

test "the moves after the last one that lowers the peak are dropped" {
  var schedule = Schedule.new()
  _ = schedule.add_all([
    Job("p", 12, 2, 3, :fixed(0)),
    Job("q", 12, 2, 5, :fixed(6)),
    Job("x", 12, 1, 2),
    Job("z", 12, 1, 4),
  ])

  schedule.move("x", 0)
  schedule.move("z", 6)
  expect schedule.peak().load == 9
  expect schedule.plan_moves(10) == [move("z", 6, 2, 5)]
}

test "names are compared byte for byte, whichever job was added first" {
  (first, second) = each(("", "a"), ("Z", "a"), ("job 10", "job 9"), ("z", "é"))
  var schedule = Schedule.new()
  for name in each([first, second], [second, first]) {
    _ = schedule.add(Job(name, 2, 1))
    schedule.move(name, 0)
  }

  expect schedule.plan_moves(1) == [move(first, 0, 1, 1)]
}

test "a plan copes with a peak of the largest Int" {
  var schedule = Schedule.new()
  rest = Int.max_value() - 1
  _ = schedule.add_all([Job("a", 4, 2, rest), Job("b", 4, 1)])
  schedule.move("b", 0)
  expect schedule.plan_moves(2) == [move("a", 0, 1, rest)]
}

test "a running fleet can be brought in and improved, unless it's restored as fixed" {
  (backup, billing, plan) = each(
    (Offsets.anywhere, Offsets.between(0, 5), [move("backup", 0, 15, 5)].list()),
    (Offsets.fixed(0), Offsets.fixed(5), List<Move>()),
  )

  var schedule = Schedule.new()
  _ = schedule.add_all([Job("backup", 60, 20, 5, backup), Job("billing", 60, 10, 4, billing)])
  for (name, offset) in [("backup", 0), ("billing", 5)] { schedule.move(name, offset) }
  expect schedule.plan_moves(5) == plan
}

test "a job can move twice in one plan" {
  var schedule = Schedule.new()
  batch = [Job("a", 4, 3, 1), Job("b", 4, 3, 1), Job("c", 12, 2, 4), Job("d", 12, 1, 4)]
  _ = schedule.add_all(batch)
  for job in batch { schedule.move(job.name, 0) }
  expect schedule.peak().load == 10

  moves = [move("c", 0, 2, 6), move("a", 0, 1, 6), move("c", 2, 3, 5)]
  expect schedule.plan_moves(10) == moves
  expect schedule.plan_moves(2) == moves[..1]
}

test "pinned jobs can hold the peak late in the cycle" {
  var schedule = Schedule.new()
  offsets = schedule.add_all([
    Job("p", 4, 1, 3, :fixed(3)),
    Job("q", 5, 1, 3, :one_of([4, 4])),
    Job("x", 20, 1, 2),
    Job("y", 20, 1, 2),
  ])

  expect offsets == [3, 4, 0, 1]
  for name in ["x", "y"] { schedule.move(name, 19) }
  expect schedule.peak().load == 10 and schedule.peak().tick == 19

  plan = schedule.plan_moves(1_000)
  expect plan == [move("x", 19, 0, 8), move("y", 19, 1, 6)]
  for step in plan { schedule.move(step.name, step.to) }
  shares: List<Share> = [Share { name: "p", load: 3 }, Share { name: "q", load: 3 }]
  expect schedule.peak() == Peak { load: 6, tick: 19, jobs: shares }
  expect schedule.plan_moves(1_000).is_empty()
}
