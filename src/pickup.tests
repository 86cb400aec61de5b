import ./model { Layout }
import ./samples { bay_of }

// Follows the advice a truck at a time, through every pickup order, in a yard of plain lists that
// checks each lift. The lifts that it counts have to be the odds that were promised.
fn check_every_order(height: Int, layout: Layout) {
  start = bay_of(height, layout) catch _ { return }
  var search = Search.new(), lifts_by_order = List<Int>()
  for order in model.pickup_orders(layout) {
    var bay = copy start, yard = copy start.stacks, lifts = 0
    for id in order {
      served = serve(edit search, edit bay, "{id}")
      for move in served.moves {
        expect move.from == served.from and yard[move.from].pop() == move.container
        expect move.to != served.from and yard[move.to].size < height
        yard[move.to].push(move.container)
        lifts += 1
      }

      expect yard[served.from].pop()?.name == "{id}"
      expect yard == bay.stacks
    }

    expect yard.all(stack => stack.is_empty())
    lifts_by_order.push(lifts)
  }

  var fresh = Search.new()
  expect (layout, model.tally(lifts_by_order)) == (layout, fresh.odds(start).counts)
}

test "following the advice in a small bay gives the promised odds" {
  (height, stacks) = each((2, 2), (4, 2), (2, 3), (3, 3))
  for layout in samples.all_layouts(height, stacks, 5) { check_every_order(height, layout) }
}

test "following the advice in a bay of ten or eleven gives the promised odds" (seed: u64) {
  (height, layout) = samples.random_layout(seed, each(10, 11))
  check_every_order(height, layout)
}

test "of equally good stacks, the first is advised" {
  var search = Search.new(), bay = bay_of(3, [[], [1, 2], [3], []])
  expect serve(edit search, edit bay, "0").moves.map(move => move.to) == [0]
}

test "a truck can't jump its batch, or come twice" {
  var search = Search.new(), bay = bay_of(3, [[2, 1]])
  expect serve(edit search, edit bay, "0") fails :too_early(Container { name: "0", .. })
  expect serve(edit search, edit bay, "1").moves.is_empty()
  expect serve(edit search, edit bay, "1") fails :not_in_bay("1")
}

test "following the advice through a large batch gives the promised odds" {
  check_every_order(4, [[1, 2, 1, 1], [1, 1, 3], [1, 2, 1]])
}

test "the advice breaks a tie in expected lifts as the odds do" {
  check_every_order(6, [[2, 1, 3, 1, 1], [], [1]])
  check_every_order(6, [[1, 2, 1, 3], [2], [1]])
}
