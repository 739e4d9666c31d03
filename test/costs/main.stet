import ./collisions
import ./pinned
import ./rare
import ./weekly

fn main() {
  pinned.plan_stops_at_the_pinned_peak()
  rare.rare_job_does_not_slow_a_plan()
  rare.rare_job_does_not_slow_an_empty_plan()
  rare.rare_job_does_not_slow_drawn_plans()
  rare.pinned_rare_job_does_not_slow_a_batch()
  rare.batch_still_steers_round_a_rare_run()
  rare.rare_jobs_do_not_slow_drawn_batches()
  weekly.planning_a_flat_fleet_keeps_pace_with_adding()
  weekly.changing_a_piled_fleet_keeps_pace_with_adding()
  collisions.long_lists_are_quick_in_either_order()
}
