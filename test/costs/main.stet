import ./collisions

fn main() { collisions.long_lists_in_either_order() }
