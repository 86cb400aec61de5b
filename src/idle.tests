import ./model { Layout }
import ./plain_idle { PlainPlan }
import ./samples { bay_of }

// Makes the moves in a yard of plain lists that checks each lift. They have to leave the plan's
// bay.
fn followed(plan: Plan, start: Bay) -> PlainPlan {
  var yard = copy start.stacks
  for move in plan.moves {
    expect yard[move.from].pop() == move.container
    expect move.to != move.from and yard[move.to].size < start.height
    yard[move.to].push(move.container)
  }

  expect yard == plan.bay.stacks and plan.bay.height == start.height
  PlainPlan {
    moves: plan.moves.map(move => (Int(move.from), Int(move.to))),
    layout: yard.map(stack => stack.map(container => Int(container.batch))),
    counts: plan.odds.counts,
  }
}

fn check_against_model(height: Int, layout: Layout, allowance: Allowance) {
  bay = bay_of(height, layout) catch _ { return }
  var search = Search.new()
  plans = best_plans(edit search, bay, allowance).map(plan => followed(plan, bay))
  expect (height, layout, plans)
    == (height, layout, plain_idle.best_plans(height, layout, allowance))
}

test "every small bay gets the model's plans" {
  (height, stacks) = each((4, 1), (2, 2), (3, 2), (4, 2), (1, 3), (2, 3), (3, 3))
  for layout in samples.all_layouts(height, stacks, 4) { check_against_model(height, layout, 3) }
}

test "larger bays get the model's plans" (seed: u64) {
  (height, layout) = samples.random_layout(seed, 6 + Int(seed % 3))
  check_against_model(height, layout, if layout.size <= 3 { 5 } else { 3 })
}
