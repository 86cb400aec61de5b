// Serves a truck that has come. `serve` is told of no other, so it can't rely on a later one.
import ./bay { Bay, Container, Spot, copies }
import ./crane { Move }
import ./ideal
import ./search { Search, fewest_at, orders_at }

// The moves are the extra lifts, in order. They all start from the container's own stack.
pub data Pickup { container: Container, from: Size, moves: List<Move> }

pub type WrongTruck = not_in_bay(Text) | too_early(Container)

// Serves the trucks one at a time, in the order that they came.
pub fn serve_all(edit search: Search, edit bay: Bay, names: [Text]) -> List<Pickup> {
  claim if succeeds { all_lead_to(result, old bay, bay) }

  var pickups = List<Pickup>()
  for name in names { pickups.push(serve(edit search, edit bay, name)) }

  pickups
}

pub fn serve(edit search: Search, edit bay: Bay, name: Str) -> Pickup {
  // A truck is served just when its container is in the earliest batch.
  claim succeeds == any spot: Spot { (old bay).is_due(spot) and (old bay).at(spot).name == name }
  claim if fails { bay == old bay }
  claim if succeeds {
    result.container.name == name and has_left(result.container, old bay, bay)
  }

  // The crane can make the listed lifts, and they turn the old bay into the new one.
  claim if succeeds { moves_and_loads(result, old bay, bay) }

  // The extra lifts are just the boxes that were above the container, which was due, and no other
  // places for them would lead to fewer lifts.
  claim if succeeds {
    any spot: Spot {
      (old bay).is_due(spot)
        and digs_out(result, old bay, spot)
        and is_best(result, old bay, spot, bay)
    }
  }

  if bay.due().first_where(spot => bay.at(spot).name == name) is some(spot) {
    return dig_out(edit search, edit bay, spot)
  }

  waiting = bay.stacks.flatten().first_where(container => container.name == name)
    else fail WrongTruck.not_in_bay(name)
  fail WrongTruck.too_early(waiting)
}

fn dig_out(edit search: Search, edit bay: Bay, spot: Spot) -> Pickup {
  proved require bay.is_due(spot)
  spec stack = (old bay).stacks[spot.stack]
  claim digs_out(result, old bay, spot) and is_best(result, old bay, spot, bay)
  claim moves_and_loads(result, old bay, bay)
  claim has_left(result.container, old bay, bay)

  var moves = List<Move>()
  while bay.boxes_above(spot) > 0 {
    invariant bay.stacks[spot.stack] == stack[..stack.size - moves.size]
    invariant crane.leads_to(old bay, moves, bay)
    invariant orders_at(bay, spot) == orders_at(old bay, spot)
    invariant moves.size * orders_at(old bay, spot) + fewest_at(bay, spot)
      == fewest_at(old bay, spot)

    to = search.best_place(bay, spot)
    proof ideal.shift_keeps_orders(bay.layout(), spot.stack, spot.tier, to)
    moves.push(Move { container: bay.shift(spot.stack, to), from: spot.stack, to })
  }

  prove bay.layout()[spot.stack].without(spot.tier) == bay.layout()[spot.stack][..spot.tier]
  Pickup { container: bay.hand_over(spot.stack), from: spot.stack, moves }
}

// The container has left once, and every other has stayed.
pub spec fn has_left(container: Container, before: Bay, after: Bay) -> Bool {
  every other: Container {
    copies(after.stacks, other) + (if other == container { 1 } else { 0 })
      == copies(before.stacks, other)
  }
}

// The pickup is of the container at `spot`, and moves the boxes above it, from the top down.
spec fn digs_out(pickup: Pickup, bay: Bay, spot: Spot) -> Bool {
  require bay.is_due(spot)

  stack = bay.stacks[spot.stack]
  pickup.from == spot.stack
    and pickup.container == stack[spot.tier]
    and pickup.moves.size == stack.size - 1 - spot.tier
    and every at, move in pickup.moves { move.container == stack[stack.size - 1 - at] }
}

// These moves, and the best plan for what's left, are the best plan for the orders that begin with
// this truck.
spec fn is_best(pickup: Pickup, before: Bay, spot: Spot, after: Bay) -> Bool {
  require before.is_due(spot)

  orders = ideal.pickup_orders(after.layout())
  orders == orders_at(before, spot)
    and pickup.moves.size * orders + ideal.fewest_lifts(after.height, after.layout())
      == fewest_at(before, spot)
}

pub spec fn all_lead_to(pickups: [Pickup], before: Bay, after: Bay) -> Bool {
  pickup = pickups.last() else return after == before
  any between: Bay {
    all_lead_to(pickups[..pickups.size - 1], before, between)
      and moves_and_loads(pickup, between, after)
  }
}

// The moves all start from the pickup's stack. After them, the container is on top of that, and
// lifting it off leaves `after`.
spec fn moves_and_loads(pickup: Pickup, before: Bay, after: Bay) -> Bool {
  stacks = crane.replay(before, pickup.moves) else return false
  (every move in pickup.moves { move.from == pickup.from })
    and after.height == before.height
    and crane.lift_off(stacks, pickup.from, pickup.container) is some(left)
    and left == after.stacks
}
