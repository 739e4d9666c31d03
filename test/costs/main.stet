import ./collisions
import ./pinned
import ./rare

fn main() {
  pinned.pinned_jobs_hold_the_peak()
  rare.plan_with_six_moves()
  rare.plan_with_no_moves()
  rare.plans_for_drawn_fleets()
  rare.batch_with_pinned_job()
  rare.batch_steers_round_one_run()
  rare.batches_for_drawn_fleets()
  collisions.long_lists_in_either_order()
}
