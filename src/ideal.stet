// What the search's answers have to be, written straight from the spec for claims to use. None of
// it is built, and it calls none of the program's code. A layout lists each stack's batches, from
// the ground up.
import ./bay { Batch, Stack }

part proofs/orders, proofs/symmetry

pub spec fn layout_of(stacks: [Stack]) -> [[Batch]] {
  stacks.map(stack => stack.map(container => container.batch))
}

// The number of orders in which the trucks can come.
pub spec fn pickup_orders(layout: [[Batch]]) -> Int { orders_of(layout.flat_map(stack => stack)) }

// The product of the factorials of the batches' sizes: the nth truck of a batch has n places among
// the others.
spec fn orders_of(batches: [Batch]) -> Int {
  claim result >= 1

  last = batches.last() else return 1
  orders_of(batches[..batches.size - 1]) * batches.count_of(last)
}

// The number of orders that begin with the container in this tier of stack `from`, if it's due.
pub spec fn orders_beginning(layout: [[Batch]], from: Int, tier: Int) -> Int {
  require has_box_at(layout, from, tier)

  pickup_orders(layout.with_item_at(from, layout[from].without(tier)))
}

pub spec fn has_box_at(layout: [[Batch]], from: Int, tier: Int) -> Bool {
  0 <= from < layout.size and 0 <= tier < layout[from].size
}

// Whether there's a container in this tier of stack `from`, and it's in the earliest batch.
pub spec fn is_due(layout: [[Batch]], from: Int, tier: Int) -> Bool {
  has_box_at(layout, from, tier) and is_earliest(layout, layout[from][tier])
}

spec fn is_earliest(layout: [[Batch]], batch: Batch) -> Bool {
  every stack in layout {
    every other in stack { batch <= other }
  }
}

// The layout without the top box of stack `from`.
pub spec fn lifted(layout: [[Batch]], from: Int) -> [[Batch]] {
  require has_box_at(layout, from, 0)

  layout.with_item_at(from, layout[from][..layout[from].size - 1])
}

// The layout with that box on stack `to` instead.
pub spec fn shifted(layout: [[Batch]], from: Int, to: Int) -> [[Batch]] {
  require has_box_at(layout, from, 0), 0 <= to < layout.size, to != from

  lifted(layout, from).with_item_at(to, layout[to] + [layout[from][layout[from].size - 1]])
}

pub spec fn box_count(layout: [[Batch]]) -> Int { layout.sum(stack => stack.size) }
