// Lemmas on layouts that differ only in ways that can't matter, which the search treats as one.
part of ideal

// They have the same stacks in some order, apart from empty ones beyond a stack for each box.
pub spec fn are_equivalent(a: [[Batch]], b: [[Batch]]) -> Bool {
  (every stack in a + b { stack.size == 0 or a.count_of(stack) == b.count_of(stack) })
    and have_enough_stacks(a, b, box_count(a))
}

// They're equivalent with a stack to spare, which idle plans need and digging doesn't. An arrival
// adds a box, and an idle move can take a box that stands alone to an empty stack.
pub spec fn are_interchangeable(a: [[Batch]], b: [[Batch]]) -> Bool {
  are_equivalent(a, b) and have_enough_stacks(a, b, box_count(a) + 1)
}

// They have as many stacks as each other, or each has one for every one of these boxes.
spec fn have_enough_stacks(a: [[Batch]], b: [[Batch]], boxes: Int) -> Bool {
  a.size == b.size or min(a.size, b.size) >= boxes
}

pub proof fn reordering_is_equivalent(a: [[Batch]], b: [[Batch]]) {
  require is_permutation(a, b)
  claim are_equivalent(a, b)
}

pub proof fn dropping_empty_stacks(a: [[Batch]], b: [[Batch]]) {
  require a.filter(stack => stack.size > 0) == b.filter(stack => stack.size > 0)
  require have_enough_stacks(a, b, box_count(b))
  claim are_equivalent(a, b) and box_count(a) == box_count(b)

  used = a.filter(stack => stack.size > 0)
  prove box_count(a) == box_count(used)  // An empty stack has no boxes.
  prove box_count(b) == box_count(used)  // Both have just the boxes in those stacks.
  prove every stack in a + b { stack.size == 0 or a.count_of(stack) == b.count_of(stack) } by {
    only_used_count(a, stack)  // A stack in use is there as often without the empty ones.
    only_used_count(b, stack)  // And the same for the other side.
  }
}

proof fn only_used_count(layout: [[Batch]], used: [Batch]) {
  claim used.size == 0
    or layout.count_of(used) == layout.filter(stack => stack.size > 0).count_of(used)
}

proof fn same_sums(a: [[Batch]], b: [[Batch]], f: fn([Batch]) -> Int) {
  require are_equivalent(a, b), every stack in a + b { stack.size > 0 or f(stack) == 0 }
  claim a.sum(f) == b.sum(f)

  used_a = a.filter(stack => stack.size > 0)
  used_b = b.filter(stack => stack.size > 0)
  prove is_permutation(used_a, used_b)
  permutation_sum(used_a, used_b, f)
}

pub proof fn equivalent_orders(a: [[Batch]], b: [[Batch]]) {
  require are_equivalent(a, b)
  claim pickup_orders(a) == pickup_orders(b)

  prove every batch: Batch { batch_size(a, batch) == batch_size(b, batch) } by {
    same_sums(a, b, stack => stack.count_of(batch))
  }

  same_batches_same_orders(a, b)
}

// Stack `from_a` of one layout is stack `from_b` of the other, and has a box in this tier.
spec fn are_same_dig(a: [[Batch]], b: [[Batch]], from_a: Int, from_b: Int, tier: Int) -> Bool {
  are_equivalent(a, b)
    and has_box_at(a, from_a, tier)
    and has_box_at(b, from_b, tier)
    and a[from_a] == b[from_b]
}

pub proof fn equivalence_is_mutual(a: [[Batch]], b: [[Batch]]) {
  require are_equivalent(a, b)
  claim are_equivalent(b, a) and box_count(a) == box_count(b)

  same_sums(a, b, stack => stack.size)
}

proof fn same_earliest(a: [[Batch]], b: [[Batch]], batch: Batch) {
  require are_equivalent(a, b)
  claim is_earliest(a, batch) == is_earliest(b, batch)
}

// Equivalent layouts stay so when the crane makes the same move in each.
proof fn lifts_keep_equivalence(a: [[Batch]], b: [[Batch]], from_a: Int, from_b: Int) {
  require are_same_dig(a, b, from_a, from_b, 0)
  claim are_equivalent(lifted(a, from_a), lifted(b, from_b))
}

proof fn shifts_keep_equivalence(
  a: [[Batch]],
  b: [[Batch]],
  from_a: Int,
  from_b: Int,
  to_a: Int,
  to_b: Int,
) {
  require are_same_dig(a, b, from_a, from_b, 0)
  require 0 <= to_a < a.size, 0 <= to_b < b.size, to_a != from_a, to_b != from_b, a[to_a] == b[to_b]
  claim are_equivalent(shifted(a, from_a, to_a), shifted(b, from_b, to_b))

  lifts_keep_equivalence(a, b, from_a, from_b)
}

proof fn same_orders_beginning(a: [[Batch]], b: [[Batch]], from_a: Int, from_b: Int, tier: Int) {
  require are_same_dig(a, b, from_a, from_b, tier)
  claim orders_beginning(a, from_a, tier) == orders_beginning(b, from_b, tier)

  equivalent_orders(
    a.with_item_at(from_a, a[from_a].without(tier)),
    b.with_item_at(from_b, b[from_b].without(tier)),
  )
}

// Equivalent layouts that are sure to have an empty stack in both or in neither. With a stack for
// each box, one is empty if there's a stack to spare, or if two boxes share one.
spec fn agree_on_empty(a: [[Batch]], b: [[Batch]]) -> Bool {
  are_interchangeable(a, b) or (are_equivalent(a, b) and any stack in a { stack.size > 1 })
}

proof fn has_same_stack(a: [[Batch]], b: [[Batch]], at: Int) {
  require agree_on_empty(a, b), 0 <= at < a.size
  claim b.has(a[at])

  if a[at].size > 0 {
    // Equivalent layouts have the same stacks in use.
    prove b.count_of(a[at]) > 0
  } else if a.size == b.size {
    same_sums(a, b, stack => min(stack.size, 1))
    prove a.sum(stack => min(stack.size, 1)) < a.size
  } else {
    equivalence_is_mutual(a, b)

    // Fewer stacks are in use than `b` has, so one of its stacks is empty.
    prove a.sum(stack => min(stack.size, 1)) < b.size
  }
}

// The stack of `b` that stands for stack `to` of `a`, when a box is moved there from `from_a`.
spec fn twin(a: [[Batch]], b: [[Batch]], from_a: Int, from_b: Int, to: Int) -> Int {
  require agree_on_empty(a, b), are_same_dig(a, b, from_a, from_b, 0)
  require 0 <= to < a.size, to != from_a
  claim 0 <= result < b.size and result != from_b and b[result] == a[to]

  proof has_twin(a, b, from_a, from_b, to)

  range_list(0, b.size).find_where(at => at != from_b and b[at] == a[to]) else 0
}

proof fn has_twin(a: [[Batch]], b: [[Batch]], from_a: Int, from_b: Int, to: Int) {
  require agree_on_empty(a, b), are_same_dig(a, b, from_a, from_b, 0)
  require 0 <= to < a.size, to != from_a
  claim any at in 0..b.size { at != from_b and b[at] == a[to] }

  if a[to].size > 0 {
    prove b.with_item_at(from_b, []).count_of(a[to]) > 0  // A stack in use has a copy in b.
  } else {
    has_same_stack(a, b, to)
  }
}

// What `fewest_digging` is, while there's a box to move.
pub proof fn digging_takes_best_place(height: Int, layout: [[Batch]], from: Int, tier: Int) {
  require is_buried(layout, from, tier)

  spec fewest = fewest_digging(height, layout, from, tier)
  claim every to in 0..layout.size {
    if can_take(height, layout, from, to) { fewest <= fewest_via(height, layout, from, tier, to) }
  }

  claim if any to in 0..layout.size { can_take(height, layout, from, to) } {
    any to in 0..layout.size {
      can_take(height, layout, from, to) and fewest == fewest_via(height, layout, from, tier, to)
    }
  } else {
    fewest == orders_beginning(layout, from, tier) * box_count(layout)
  }

  among_takes_best_place(height, layout, from, tier, layout.size)
}

proof fn among_takes_best_place(height: Int, layout: [[Batch]], from: Int, tier: Int, stacks: Int) {
  require is_buried(layout, from, tier), stacks >= 0

  spec fewest = fewest_among(height, layout, from, tier, stacks)
  claim every to in 0..stacks {
    if can_take(height, layout, from, to) {
      fewest is some(lifts) and lifts <= fewest_via(height, layout, from, tier, to)
    }
  }

  claim if fewest is some(lifts) {
    any to in 0..stacks {
      can_take(height, layout, from, to) and lifts == fewest_via(height, layout, from, tier, to)
    }
  }

  if stacks > 0 {
    among_takes_best_place(height, layout, from, tier, stacks - 1)
  }
}

proof fn equivalent_digging(
  height: Int,
  a: [[Batch]],
  b: [[Batch]],
  from_a: Int,
  from_b: Int,
  tier: Int,
) {
  require are_same_dig(a, b, from_a, from_b, tier)
  decreases (box_count(a), 0, a[from_a].size, 1)
  claim fewest_digging(height, a, from_a, tier) == fewest_digging(height, b, from_b, tier)

  if tier == a[from_a].size - 1 {
    lifts_keep_equivalence(a, b, from_a, from_b)
    equivalent_lifts(height, lifted(a, from_a), lifted(b, from_b))
  } else {
    equivalence_is_mutual(a, b)
    same_orders_beginning(a, b, from_a, from_b, tier)
    digging_takes_best_place(height, a, from_a, tier)
    digging_takes_best_place(height, b, from_b, tier)
    places_have_twins(height, a, b, from_a, from_b, tier)
    places_have_twins(height, b, a, from_b, from_a, tier)
  }
}

proof fn places_have_twins(
  height: Int,
  a: [[Batch]],
  b: [[Batch]],
  from_a: Int,
  from_b: Int,
  tier: Int,
) {
  require are_same_dig(a, b, from_a, from_b, tier), tier < a[from_a].size - 1
  decreases (box_count(a), 0, a[from_a].size, 0)
  claim every to in 0..a.size {
    if can_take(height, a, from_a, to) {
      can_take(height, b, from_b, twin(a, b, from_a, from_b, to))
        and fewest_via(height, a, from_a, tier, to)
          == fewest_via(height, b, from_b, tier, twin(a, b, from_a, from_b, to))
    }
  } by {
    other = twin(a, b, from_a, from_b, to)
    same_orders_beginning(a, b, from_a, from_b, tier)
    shifts_keep_equivalence(a, b, from_a, from_b, to, other)
    equivalent_digging(
      height,
      shifted(a, from_a, to),
      shifted(b, from_b, other),
      from_a,
      from_b,
      tier,
    )
  }
}

// Two stacks that are alike are equally good places for a box.
pub proof fn alike_places(
  height: Int,
  layout: [[Batch]],
  from: Int,
  tier: Int,
  to: Int,
  other: Int,
) {
  require is_buried(layout, from, tier),
    can_take(height, layout, from, to),
    can_take(height, layout, from, other)
  require layout[to] == layout[other]
  claim fewest_via(height, layout, from, tier, to) == fewest_via(height, layout, from, tier, other)

  equivalent_digging(
    height,
    shifted(layout, from, to),
    shifted(layout, from, other),
    from,
    from,
    tier,
  )
}

// What a stack like this one adds to `fewest_lifts`, wherever it stands.
spec fn fewest_for(height: Int, layout: [[Batch]], stack: [Batch]) -> Int {
  from = layout.find(stack) else return 0
  fewest_in_stack(height, layout, from, stack.size)
}

proof fn equivalent_stacks(height: Int, a: [[Batch]], b: [[Batch]]) {
  require are_equivalent(a, b)
  decreases (box_count(a), 1, 0, 0)
  claim fewest_lifts(height, a) == a.sum(stack => fewest_for(height, b, stack))

  prove every from in 0..a.size {
    fewest_in_stack(height, a, from, a[from].size) == fewest_for(height, b, a[from])
  } by {
    if b.find(a[from]) is some(other) {
      prove every tier in 0..a[from].size {
        is_due(a, from, tier) == is_due(b, other, tier)
          and fewest_digging(height, a, from, tier) == fewest_digging(height, b, other, tier)
      } by {
        same_earliest(a, b, a[from][tier])
        equivalent_digging(height, a, b, from, other, tier)
      }
    }
  }
}

pub proof fn equivalent_lifts(height: Int, a: [[Batch]], b: [[Batch]]) {
  require are_equivalent(a, b)
  decreases (box_count(a), 2, 0, 0)
  claim fewest_lifts(height, a) == fewest_lifts(height, b)

  equivalence_is_mutual(a, b)

  // Both totals are sums over their stacks, of what such a stack adds in `b`.
  equivalent_stacks(height, a, b)
  equivalent_stacks(height, b, b)
  same_sums(a, b, stack => fewest_for(height, b, stack))
}

pub proof fn no_boxes_no_lifts(height: Int, layout: [[Batch]]) {
  claim if box_count(layout) == 0 { fewest_lifts(height, layout) == 0 } by {
    prove every stacks in 0..=layout.size { fewest_in_stacks(height, layout, stacks) == 0 }
  }
}

// An arrival leaves as many orders wherever it's put, and stacks that are alike are equally good.
pub proof fn arrivals_compare(height: Int, layout: [[Batch]], batch: Batch, to: Int, other: Int) {
  require 0 <= to < layout.size, 0 <= other < layout.size

  spec a = received(layout, to, batch)
  spec b = received(layout, other, batch)
  claim pickup_orders(a) == pickup_orders(b)
  claim if layout[to] == layout[other] { fewest_lifts(height, a) == fewest_lifts(height, b) }

  same_batches_same_orders(a, b)
  if layout[to] == layout[other] { equivalent_lifts(height, a, b) }
}
