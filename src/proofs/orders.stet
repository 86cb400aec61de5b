// Lemmas on the number of pickup orders, which depends only on the size of each batch.
part of ideal

spec fn batch_size(layout: [[Batch]], batch: Batch) -> Int {
  layout.sum(stack => stack.count_of(batch))
}

proof fn flattening_keeps_batches(layout: [[Batch]], batch: Batch) {
  claim layout.flat_map(stack => stack).count_of(batch) == batch_size(layout, batch)
}

// Any container can be the one that's counted last.
proof fn orders_without(batches: [Batch], at: Int) {
  require 0 <= at < batches.size
  claim orders_of(batches) == orders_of(batches.without(at)) * batches.count_of(batches[at])

  if at < batches.size - 1 {
    front = batches[..batches.size - 1]
    orders_without(front, at)
    prove batches.without(at) == front.without(at) + [batches[batches.size - 1]]
  }
}

proof fn orders_of_permutation(a: [Batch], b: [Batch]) {
  require is_permutation(a, b)
  claim orders_of(a) == orders_of(b)

  if a.last() is some(last) {
    if b.find(last) is some(at) {
      orders_without(b, at)
      orders_of_permutation(a[..a.size - 1], b.without(at))
    }
  }
}

proof fn same_batches_same_orders(a: [[Batch]], b: [[Batch]]) {
  require every batch: Batch { batch_size(a, batch) == batch_size(b, batch) }
  claim pickup_orders(a) == pickup_orders(b)

  flat_a = a.flat_map(stack => stack)
  flat_b = b.flat_map(stack => stack)
  prove every batch: Batch { flat_a.count_of(batch) == flat_b.count_of(batch) } by {
    flattening_keeps_batches(a, batch)
    flattening_keeps_batches(b, batch)  // And the same for the other side.
  }

  orders_of_permutation(flat_a, flat_b)
}

// As many orders begin with one container of a batch as with any other.
proof fn share_of_orders(layout: [[Batch]], from: Int, tier: Int) {
  require has_box_at(layout, from, tier)
  claim pickup_orders(layout)
    == orders_beginning(layout, from, tier) * batch_size(layout, layout[from][tier])

  rest = layout.with_item_at(from, layout[from].without(tier))
  whole = layout.flat_map(stack => stack)
  reordered = rest.flat_map(stack => stack) + [layout[from][tier]]
  prove every batch: Batch { whole.count_of(batch) == reordered.count_of(batch) } by {
    flattening_keeps_batches(layout, batch)
    flattening_keeps_batches(rest, batch)
  }

  orders_of_permutation(whole, reordered)
}

pub proof fn shift_keeps_orders(layout: [[Batch]], from: Int, tier: Int, to: Int) {
  require has_box_at(layout, from, tier), tier < layout[from].size - 1
  require 0 <= to < layout.size, to != from
  claim orders_beginning(shifted(layout, from, to), from, tier)
    == orders_beginning(layout, from, tier)

  next = shifted(layout, from, to)
  same_batches_same_orders(
    next.with_item_at(from, next[from].without(tier)),
    layout.with_item_at(from, layout[from].without(tier)),
  )
}

// The orders that begin with one of the first `tiers` containers of a stack.
pub spec fn orders_in_stack(layout: [[Batch]], from: Int, tiers: Int) -> Int {
  range_list(0, tiers)
    .sum(tier => if is_due(layout, from, tier) { orders_beginning(layout, from, tier) } else { 0 })
}

// The orders that begin in one of the first `stacks` stacks.
pub spec fn orders_in_stacks(layout: [[Batch]], stacks: Int) -> Int {
  require stacks <= layout.size

  range_list(0, stacks).sum(from => orders_in_stack(layout, from, layout[from].size))
}

// Each order begins with just one container.
pub proof fn orders_add_up(layout: [[Batch]]) {
  claim pickup_orders(layout)
    == if box_count(layout) == 0 { 1 } else { orders_in_stacks(layout, layout.size) }

  if box_count(layout) > 0 {
    shares_in_stacks(layout, layout.size, earliest_in(layout), share_in(layout))
  }
}

// The batch that's due, and the number of orders that begin with each of its containers.
pub spec fn earliest_in(layout: [[Batch]]) -> Batch {
  claim is_earliest(layout, result)
  claim if box_count(layout) > 0 {
    any stack in layout { stack.has(result) }
  }

  lowest(layout.flat_map(stack => stack))
}

pub spec fn share_in(layout: [[Batch]]) -> Int {
  claim if box_count(layout) > 0 { is_share(layout, earliest_in(layout), result) }

  from = layout.find_where(stack => stack.has(earliest_in(layout))) else return 0
  tier = layout[from].find(earliest_in(layout)) else return 0
  proof share_of_orders(layout, from, tier)
  orders_beginning(layout, from, tier)
}

spec fn lowest(batches: [Batch]) -> Batch {
  claim if batches.size > 0 { batches.has(result) }
  claim every batch in batches { result <= batch }

  last = batches.last() else return 1
  if batches.size == 1 { last } else { min(last, lowest(batches[..batches.size - 1])) }
}

// Each container of this batch is due, and begins `share` of the orders.
spec fn is_share(layout: [[Batch]], earliest: Batch, share: Int) -> Bool {
  is_earliest(layout, earliest)
    and batch_size(layout, earliest) > 0
    and pickup_orders(layout) == share * batch_size(layout, earliest)
}

pub proof fn due_has_share(layout: [[Batch]], from: Int, tier: Int, earliest: Batch, share: Int) {
  require is_share(layout, earliest, share), has_box_at(layout, from, tier)
  claim is_due(layout, from, tier) == (layout[from][tier] == earliest)
  claim if is_due(layout, from, tier) { orders_beginning(layout, from, tier) == share }

  prove any stack in layout { stack.has(earliest) }

  share_of_orders(layout, from, tier)
}

proof fn shares_in_stack(layout: [[Batch]], from: Int, tiers: Int, earliest: Batch, share: Int) {
  require is_share(layout, earliest, share),
    0 <= from < layout.size,
    0 <= tiers <= layout[from].size
  claim orders_in_stack(layout, from, tiers) == share * layout[from][..tiers].count_of(earliest)

  if tiers > 0 {
    shares_in_stack(layout, from, tiers - 1, earliest, share)
    due_has_share(layout, from, tiers - 1, earliest, share)
  }
}

proof fn shares_in_stacks(layout: [[Batch]], stacks: Int, earliest: Batch, share: Int) {
  require is_share(layout, earliest, share), 0 <= stacks <= layout.size
  claim orders_in_stacks(layout, stacks) == share * batch_size(layout[..stacks], earliest)

  if stacks > 0 {
    shares_in_stacks(layout, stacks - 1, earliest, share)
    shares_in_stack(layout, stacks - 1, layout[stacks - 1].size, earliest, share)
  }
}
