// Lemmas on layouts that differ only in ways that can't matter, which the search treats as one.
part of ideal

// They have the same stacks in some order, apart from empty ones beyond a stack for each box.
pub spec fn are_equivalent(a: [[Batch]], b: [[Batch]]) -> Bool {
  (every stack in a + b { stack.size == 0 or a.count_of(stack) == b.count_of(stack) })
    and (a.size == b.size or min(a.size, b.size) >= box_count(a))
}

pub proof fn reordering_is_equivalent(a: [[Batch]], b: [[Batch]]) {
  require is_permutation(a, b)
  claim are_equivalent(a, b)
}

proof fn same_sums(a: [[Batch]], b: [[Batch]], f: fn([Batch]) -> Int) {
  require are_equivalent(a, b), every stack in a + b { stack.size > 0 or f(stack) == 0 }
  claim a.sum(f) == b.sum(f)

  used_a = a.filter(stack => stack.size > 0)
  used_b = b.filter(stack => stack.size > 0)
  prove is_permutation(used_a, used_b)
  permutation_sum(used_a, used_b, f)
  filter_sum(a, stack => stack.size > 0, f)
  filter_sum(b, stack => stack.size > 0, f)
}

pub proof fn equivalent_orders(a: [[Batch]], b: [[Batch]]) {
  require are_equivalent(a, b)
  claim pickup_orders(a) == pickup_orders(b)

  prove every batch: Batch { batch_size(a, batch) == batch_size(b, batch) } by {
    same_sums(a, b, stack => stack.count_of(batch))
  }

  same_batches_same_orders(a, b)
}
