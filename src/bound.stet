// Three lower bounds on the extra lifts, which let a search skip what's hopeless. They all rest on
// one fact: whatever the crane does, a box has to be moved if a container under it leaves first.
// - `least_lifts` is for a truck that has come, and skips places for the boxes in its way.
// - `least_with_second_moves` is for the same, and skips a bay that can't beat an idle plan's.
// - `least_after_moves` is for before the next truck is known, and skips idle plans.
import ./bay { Batch, Bay, Container, Spot, has_room_to_dig }
import ./ideal

part proofs/bound

// Bounds count in these parts of a lift. It's divisible by 1 to 11, so they're exact for a bay
// of eleven. Beyond that they would round down, which is still safe.
pub const parts_per_lift = 27_720

// The chance, in parts, that a box of this batch has to be moved off the containers under it.
pub fn chance_of_move(under: [Container], batch: Batch) -> Int {
  claim result == exact_chance(under.map(container => container.batch), batch)

  if under.any(container => container.batch < batch) { return parts_per_lift }
  peers = under.count(container => container.batch == batch)
  parts_per_lift * peers / (peers + 1)
}

// The expected number of these stacked boxes, in parts, that have to be moved at least once.
fn least_in_stack(stack: [Container]) -> Int {
  spec batches = stack.map(container => container.batch)
  claim result == stack_bound(batches)

  var parts = 0
  for tier in 0..stack.size { parts += chance_of_move(stack[..tier], stack[tier].batch) }

  parts
}

// The expected number of boxes, in parts, that have to be moved at least once, now that a truck has
// come for the container at `spot`.
pub fn least_lifts(bay: Bay, spot: Spot) -> Int {
  proved require bay.is_due(spot)
  spec layout = bay.layout()
  claim result == digging_bound(layout, spot.stack, spot.tier)

  var parts = bay.boxes_above(spot) * parts_per_lift
  spec left = layout.with_item_at(spot.stack, layout[spot.stack][..spot.tier])
  for at, stack in bay.stacks {
    invariant parts == bay.boxes_above(spot) * parts_per_lift + layout_bound(left[..at])

    staying = if at == spot.stack { spot.tier } else { stack.size }
    parts += least_in_stack(stack[..staying])
  }

  parts
}

// A closer bound than `least_lifts`, and a slower one. Wherever a box above `spot` is set down, it
// has some chance of being moved again, and the other boxes can only add to that.
pub fn least_with_second_moves(bay: Bay, spot: Spot) -> Int {
  proved require bay.is_due(spot)
  claim result * ideal.orders_beginning(bay.layout(), spot.stack, spot.tier)
    <= ideal.fewest_digging(bay.height, bay.layout(), spot.stack, spot.tier) * parts_per_lift

  above = bay.stacks[spot.stack][spot.tier + 1..]
  chances = above.map(container => least_chance(bay, spot.stack, container.batch))
  proof has_room_to_dig(bay, spot)
  proof second_moves_are_safe(bay.height, bay.layout(), spot.stack, spot.tier, chances)
  least_lifts(bay, spot) + chances.sum()
}

// The lowest chance of a move that any stack but `from` can offer a box of this batch.
fn least_chance(bay: Bay, from: Size, batch: Batch) -> Int {
  claim 0 <= result <= parts_per_lift
  claim is_least_chance(bay.height, bay.layout(), from, batch, result)

  var least = parts_per_lift
  for to, stack in bay.stacks {
    if to != from and bay.has_room_on(to) { least = min(least, chance_of_move(stack, batch)) }
  }

  least
}

// A bound before the next truck is known, and after the best that some idle moves could do. Each
// of those takes at most one box out of the way.
pub fn least_after_moves(bay: Bay, moves: Size) -> Int {
  spec layout = bay.layout()
  claim result == moving_bound(layout, moves)

  parts = bay.stacks.sum(stack => least_in_stack(stack))
  max(parts - moves * parts_per_lift, 0)
}

// The first and third bounds, for claims. proofs/bound.stet shows that no plan beats any bound.
pub spec fn digging_bound(layout: [[Batch]], from: Int, tier: Int) -> Int {
  require ideal.has_box_at(layout, from, tier)

  (layout[from].size - 1 - tier) * parts_per_lift
    + layout_bound(layout.with_item_at(from, layout[from][..tier]))
}

pub spec fn moving_bound(layout: [[Batch]], moves: Int) -> Int {
  max(layout_bound(layout) - moves * parts_per_lift, 0)
}

spec fn layout_bound(layout: [[Batch]]) -> Int { layout.sum(stack => stack_bound(stack)) }

spec fn stack_bound(stack: [Batch]) -> Int {
  claim 0 <= result <= stack.size * parts_per_lift

  top = stack.last() else return 0
  under = stack[..stack.size - 1]
  stack_bound(under) + exact_chance(under, top)
}

pub spec fn exact_chance(under: [Batch], batch: Batch) -> Int {
  claim 0 <= result <= parts_per_lift

  if any other in under { other < batch } { return parts_per_lift }
  parts_per_lift * under.count_of(batch) / (under.count_of(batch) + 1)
}
