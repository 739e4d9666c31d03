import ./collisions
import ./rare

fn main() {
  rare.batches_for_drawn_fleets()
  rare.batch_steers_round_one_run()
  rare.batch_with_pinned_job()
  rare.plans_for_drawn_fleets()
  rare.plan_with_six_moves()
  rare.plan_with_no_moves()
  collisions.long_lists_in_either_order()
}
