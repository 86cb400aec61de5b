// What the search's answers have to be, written straight from the spec for claims to use. None of
// it is built, and it calls none of the program's code. A layout lists each stack's batches, from
// the ground up.
import ./bay { Batch, Stack }

part proofs/idle_moves, proofs/orders, proofs/symmetry

pub spec fn layout_of(stacks: [Stack]) -> [[Batch]] {
  stacks.map(stack => stack.map(container => container.batch))
}

// The number of orders in which the trucks can come.
pub spec fn pickup_orders(layout: [[Batch]]) -> Int { orders_of(layout.flat_map(stack => stack)) }

// The product of the factorials of the batches' sizes: the nth truck of a batch has n places among
// the others.
spec fn orders_of(batches: [Batch]) -> Int {
  claim result >= 1

  last = batches.last() else return 1
  orders_of(batches[..batches.size - 1]) * batches.count_of(last)
}

// The number of orders that begin with the container in this tier of stack `from`, if it's due.
pub spec fn orders_beginning(layout: [[Batch]], from: Int, tier: Int) -> Int {
  require has_box_at(layout, from, tier)

  pickup_orders(layout.with_item_at(from, layout[from].without(tier)))
}

pub spec fn has_box_at(layout: [[Batch]], from: Int, tier: Int) -> Bool {
  0 <= from < layout.size and 0 <= tier < layout[from].size
}

// Whether there's a container in this tier of stack `from`, and it's in the earliest batch.
pub spec fn is_due(layout: [[Batch]], from: Int, tier: Int) -> Bool {
  has_box_at(layout, from, tier) and is_earliest(layout, layout[from][tier])
}

spec fn is_earliest(layout: [[Batch]], batch: Batch) -> Bool {
  every stack in layout {
    every other in stack { batch <= other }
  }
}

// The layout without the top box of stack `from`.
pub spec fn lifted(layout: [[Batch]], from: Int) -> [[Batch]] {
  require has_box_at(layout, from, 0)
  claim box_count(result) == box_count(layout) - 1

  layout.with_item_at(from, layout[from][..layout[from].size - 1])
}

// The layout with that box on stack `to` instead.
pub spec fn shifted(layout: [[Batch]], from: Int, to: Int) -> [[Batch]] {
  require has_box_at(layout, from, 0), 0 <= to < layout.size, to != from
  claim box_count(result) == box_count(layout)

  lifted(layout, from).with_item_at(to, layout[to] + [layout[from][layout[from].size - 1]])
}

// The layout with an arrival of this batch on stack `to`.
pub spec fn received(layout: [[Batch]], to: Int, batch: Batch) -> [[Batch]] {
  require 0 <= to < layout.size

  layout.with_item_at(to, layout[to] + [batch])
}

pub spec fn box_count(layout: [[Batch]]) -> Int {
  claim result >= 0

  layout.sum(stack => stack.size)
}

// The fewest extra lifts that any plan takes, added up over all the pickup orders. Each truck that
// can come next is dug for by itself, so no choice can rely on which one comes after it.
pub spec fn fewest_lifts(height: Int, layout: [[Batch]]) -> Int {
  decreases (box_count(layout), 3, 0, 0)

  fewest_in_stacks(height, layout, layout.size)
}

// The same, over the orders that begin in one of the first `stacks` stacks.
pub spec fn fewest_in_stacks(height: Int, layout: [[Batch]], stacks: Int) -> Int {
  require stacks <= layout.size
  decreases (box_count(layout), 2, stacks, 0)

  if stacks <= 0 { return 0 }
  from = stacks - 1
  fewest_in_stacks(height, layout, from) + fewest_in_stack(height, layout, from, layout[from].size)
}

// The same, over the orders that begin with one of the first `tiers` containers of a stack.
pub spec fn fewest_in_stack(height: Int, layout: [[Batch]], from: Int, tiers: Int) -> Int {
  decreases (box_count(layout), 1, tiers, 0)

  if tiers <= 0 { return 0 }
  tier = tiers - 1
  fewest_in_stack(height, layout, from, tier)
    + if is_due(layout, from, tier) { fewest_digging(height, layout, from, tier) } else { 0 }
}

// The same, over the orders that begin with this container.
pub spec fn fewest_digging(height: Int, layout: [[Batch]], from: Int, tier: Int) -> Int {
  require has_box_at(layout, from, tier)
  decreases (box_count(layout), 0, layout[from].size, layout.size + 2)

  if tier == layout[from].size - 1 { return fewest_lifts(height, lifted(layout, from)) }

  // An accepted bay always has a place (see `Bay.places_aside`), so any large number would do.
  if_stuck = orders_beginning(layout, from, tier) * box_count(layout)
  fewest_among(height, layout, from, tier, layout.size) else if_stuck
}

// The same, if the top box goes to the best of the first `stacks` stacks. None if it fits on none.
spec fn fewest_among(height: Int, layout: [[Batch]], from: Int, tier: Int, stacks: Int) -> Int? {
  require is_buried(layout, from, tier)
  decreases (box_count(layout), 0, layout[from].size, max(stacks, 0) + 1)

  if stacks <= 0 { return none }
  to = stacks - 1
  others = fewest_among(height, layout, from, tier, to)
  if not can_take(height, layout, from, to) { return others }
  lifts = fewest_via(height, layout, from, tier, to)
  min(lifts, others else lifts)
}

// The same, if the top box goes to stack `to`, which costs each of those orders a lift.
pub spec fn fewest_via(height: Int, layout: [[Batch]], from: Int, tier: Int, to: Int) -> Int {
  require is_buried(layout, from, tier), can_take(height, layout, from, to)
  decreases (box_count(layout), 0, layout[from].size, 0)

  orders_beginning(layout, from, tier)
    + fewest_digging(height, shifted(layout, from, to), from, tier)
}

// The same as `fewest_digging`, but 0 for a container whose truck can't come next.
pub spec fn fewest_if_due(height: Int, layout: [[Batch]], from: Int, tier: Int) -> Int {
  if is_due(layout, from, tier) { fewest_digging(height, layout, from, tier) } else { 0 }
}

pub spec fn is_buried(layout: [[Batch]], from: Int, tier: Int) -> Bool {
  has_box_at(layout, from, tier) and has_box_at(layout, from, tier + 1)
}

// The bay has a free slot for every slot above this tier, so the crane can't get stuck digging to
// it.
pub spec fn can_dig(height: Int, layout: [[Batch]], tier: Int) -> Bool {
  layout.sum(stack => height - stack.size) >= height - 1 - tier
}

pub spec fn can_take(height: Int, layout: [[Batch]], from: Int, to: Int) -> Bool {
  0 <= to < layout.size and to != from and layout[to].size < height
}

// Whether the crane can move the top box of stack `from` to stack `to`.
pub spec fn can_shift(height: Int, layout: [[Batch]], from: Int, to: Int) -> Bool {
  has_box_at(layout, from, 0) and can_take(height, layout, from, to)
}

// The number of pickup orders once any arrival is in, which is the same wherever it's put.
pub spec fn orders_with(layout: [[Batch]], arrival: Batch?) -> Int {
  batch = arrival else return pickup_orders(layout)
  pickup_orders(layout + [[batch]])
}

// The layout takes at least this many extra lifts over all its orders, wherever any arrival is put.
pub spec fn takes_at_least(height: Int, layout: [[Batch]], arrival: Batch?, lifts: Int) -> Bool {
  batch = arrival else return fewest_lifts(height, layout) >= lifts
  every to in 0..layout.size {
    if layout[to].size < height { fewest_lifts(height, received(layout, to, batch)) >= lifts }
  }
}

// The same, after any plan of up to this many idle moves.
pub spec fn no_plan_beats(
  height: Int,
  layout: [[Batch]],
  arrival: Batch?,
  moves: Int,
  lifts: Int,
) -> Bool {
  decreases max(moves, 0)

  takes_at_least(height, layout, arrival, lifts)
    and (moves <= 0 or every from in 0..layout.size {
      every to in 0..layout.size {
        if can_shift(height, layout, from, to) {
          no_plan_beats(height, shifted(layout, from, to), arrival, moves - 1, lifts)
        }
      }
    })
}
