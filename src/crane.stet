// A move of the crane, whether it's digging for a truck or idle, and what a list of moves does to a
// bay. The spec functions use none of Bay's methods, so that claims can check those by them.
import ./bay { Bay, Container }

// The top container of one stack goes onto another.
pub data Move { container: Container, from: Size, to: Size }

// The crane can make these moves in order, and they leave `after`.
pub spec fn leads_to(before: Bay, moves: [Move], after: Bay) -> Bool {
  after.height == before.height and replay(before, moves) is some(stacks) and stacks == after.stacks
}

// The stacks after these moves, or none if one lifts a box that isn't on top, puts it back where it
// was or goes over the height limit.
pub spec fn replay(bay: Bay, moves: [Move]) -> [[Container]]? {
  move = moves.last() else return bay.stacks
  stacks = try lift_off(try replay(bay, moves[..moves.size - 1]), move.from, move.container)
  target = try stacks.get(move.to)
  if move.to == move.from or target.size >= bay.height { return none }
  stacks.with_item_at(move.to, target + [move.container])
}

// The stacks without this container, or none unless it's on top of stack `from`.
pub spec fn lift_off(stacks: [[Container]], from: Int, container: Container) -> [[Container]]? {
  stack = try stacks.get(from)
  if stack.last() != container { return none }
  stacks.with_item_at(from, stack[..stack.size - 1])
}
