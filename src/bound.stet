// A lower bound on the extra lifts, which lets the search skip hopeless places. Whatever the crane
// does, a box has to be moved at least once if a container under it leaves first.
import ./bay { Batch, Bay, Container, Spot }

// Bounds count in these parts of a lift. It's divisible by 1 to 11, so the bound is exact for a
// full bay and an arrival. Beyond that it would round down, which is still safe.
pub const parts_per_lift = 27_720

// The chance, in parts, that a box of this batch has to be moved off the containers under it.
pub fn chance_of_move(under: [Container], batch: Batch) -> Int {
  if under.any(container => container.batch < batch) { return parts_per_lift }
  peers = under.count(container => container.batch == batch)
  parts_per_lift * peers / (peers + 1)
}

// The expected number of boxes, in parts, that have to be moved at least once, now that a truck has
// come for the container at `spot`.
pub fn least_lifts(bay: Bay, spot: Spot) -> Int {
  var parts = bay.boxes_above(spot) * parts_per_lift
  for at, stack in bay.stacks {
    staying = if at == spot.stack { spot.tier } else { stack.size }
    for tier in 0..staying { parts += chance_of_move(stack[..tier], stack[tier].batch) }
  }

  parts
}
