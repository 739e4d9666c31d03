// What the calls ask of the heap. Unlike their time, it's the same on every run.
import sim
import stagger { Job, Refusal, Schedule }

test "a small batch doesn't pay for the jobs that are already placed" {
  var schedule = Schedule.new()
  for index in 0..3_000 { _ = schedule.add(Job("job {index}", 60, 5)) }
  bytes = sim.bytes_allocated(() => { _ = schedule.add_all([Job("new", 60, 5)]) })
  expect bytes < 10_000
}

test "a batch whose cycle is too long is refused before any of it is examined" {
  var schedule = Schedule.new()
  batch = [Job("long", 1_000_000, 5, load: 2), Job("odd", 11, 1)]
  bytes = sim.bytes_allocated(() => {
    expect schedule.add_all(batch) fails Refusal { name: "odd", reason: :cycle_too_long(_) }
  })

  expect bytes < 10_000
}
