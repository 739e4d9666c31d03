// The laws that take several calls to state. Each is a function that makes the real calls, and
// nothing calls it. They're in laws/, and this file only gathers them, under the name that Stet
// looks for when it proves a library.

part laws/following_a_plan
part laws/listing_order
part laws/restarting
part laws/ways_of_writing

import ./stagger {
  ChangeRefusal, InvalidJob, Job, Placement, Refusal, Schedule, are_best_after, combined_load,
  ends_with_best, is_cycle_of, is_queue_of, loads_of, repeat_after,
}
