// Serves a truck that has come. It's told of that truck alone, so it can't rely on a later one.
import ./bay { Bay, Container, Spot, copies }
import ./search { Search }

// The moves are the extra lifts, in order. They all start from the container's own stack.
pub data Pickup { container: Container, from: Size, moves: List<Move> }
pub data Move { container: Container, to: Size }

pub type WrongTruck = not_in_bay(Text) | too_early(Container)

pub fn serve(edit search: Search, edit bay: Bay, name: Str) -> Pickup {
  // A truck is served just when its container is in the earliest batch.
  claim succeeds == any spot: Spot { (old bay).is_due(spot) and (old bay).at(spot).name == name }
  claim if fails { bay == old bay }
  claim if succeeds {
    result.container.name == name and has_left(result.container, old bay, bay)
  }

  if bay.due().first_where(spot => bay.at(spot).name == name) is some(spot) {
    return dig_out(edit search, edit bay, spot)
  }

  waiting = bay.stacks.flatten().first_where(container => container.name == name)
    else fail WrongTruck.not_in_bay(name)
  fail WrongTruck.too_early(waiting)
}

fn dig_out(edit search: Search, edit bay: Bay, spot: Spot) -> Pickup {
  proved require bay.is_due(spot)
  spec stack = (old bay).stacks[spot.stack]
  claim result.container == stack[spot.tier] and result.from == spot.stack

  // The extra lifts are just the boxes above it, from the top down.
  claim result.moves.size == (old bay).boxes_above(spot)
  claim every at, move in result.moves { move.container == stack[stack.size - 1 - at] }
  claim has_left(result.container, old bay, bay)

  var moves = List<Move>()
  while bay.boxes_above(spot) > 0 {
    invariant bay.is_due(spot)
    invariant bay.stacks[spot.stack] == stack[..stack.size - moves.size]
    invariant every at, move in moves { move.container == stack[stack.size - 1 - at] }

    to = search.best_place(bay, spot)
    moves.push(Move { container: bay.shift(spot.stack, to), to })
  }

  Pickup { container: bay.hand_over(spot.stack), from: spot.stack, moves }
}

// The container has left once, and every other has stayed.
pub spec fn has_left(container: Container, before: Bay, after: Bay) -> Bool {
  every other: Container {
    copies(after.stacks, other) + (if other == container { 1 } else { 0 })
      == copies(before.stacks, other)
  }
}
