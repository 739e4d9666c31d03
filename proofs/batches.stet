// Why placing a batch one job at a time does what `add_all` claims of the whole.

part of stagger

proof fn priority_orders_batch(batch: [Job]) {
  claim is_strict_weak_order(batch, (a, b) => a.has_priority_over(b))

  prove every a in batch {
    every b in batch {
      every c in batch {
        not a.has_priority_over(c) or a.has_priority_over(b) or b.has_priority_over(c)
      }
    }
  } by {
    jobs.priority_is_an_order(a, b, c)
  }
}

proof fn indexes_permute_batch(batch: [Job], order: [Int]) {
  require order.all_distinct(index => index), every index in order { 0 <= index < batch.size }
  require every index in 0..batch.size { order.has(index) }
  claim is_permutation(order.map(index => batch[index]), batch)

  if batch.size > 0 {
    spec indexes = range_list(0, batch.size)
    prove every index in order + indexes { order.count_of(index) == indexes.count_of(index) } by {
      distinct_items_count_once(order, index)
      distinct_items_count_once(indexes, index)
    }

    prove is_permutation(order, indexes)
    permutation_map(order, indexes, index => batch.get(index) else batch[0])
    prove indexes.map(index => batch.get(index) else batch[0]) == batch
    prove order.map(index => batch.get(index) else batch[0]) == order.map(index => batch[index])
  }
}

proof fn distinct_items_count_once(items: [Int], item: Int) {
  require items.all_distinct(one => one)
  claim items.count_of(item) == if items.has(item) { 1 } else { 0 }
  decreases items.size

  if items.size > 0 {
    distinct_items_count_once(items[..items.size - 1], item)
    count_of_last(items, item)
  }
}
