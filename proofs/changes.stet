// Why an update or a move changes just one job, and what that does to the load.

part of stagger

proof fn update_changes_one_job(schedule: Schedule, at: Int, job: Job) {
  require 0 <= at < schedule.placements.size, schedule.placements[at].job.name == job.name

  spec placements = schedule.placements
  spec offset = placements[at].offset
  spec updated = with_update(placements, job)
  claim updated == placements.with_item_at(at, Placement { job, offset })
  claim total_height_of(updated)
    == schedule.profile.total_height - placements[at].job.exact_height() + job.exact_height()

  claim every ticks: Int {
    repeat_after(updated, ticks)
      == (repeat_after(placements.without(at), ticks) and ticks % job.period == 0)
  }
}

proof fn move_changes_one_job(schedule: Schedule, at: Int, to: Int) {
  require 0 <= at < schedule.placements.size, schedule.placements[at].job.permits(to)

  spec placements = schedule.placements
  spec job = placements[at].job
  claim screen.is_moved(
    schedule.profile.loads,
    job,
    placements[at].offset,
    to,
    loads_of(with_move(placements, job.name, to), schedule.cycle()),
  )

  profile_has_loads(schedule)
  spec moved = with_move(placements, job.name, to)
  prove moved == placements.with_item_at(at, Placement { job, offset: to })
}
