import random
import ./model { Layout }
import ./plain_idle { PlainPlan }
import ./samples { bay_of }

// Makes the moves in a yard of plain lists that checks each lift. They have to leave the plan's
// bay.
fn followed(plan: Plan, start: Bay) -> PlainPlan {
  var yard = copy start.stacks
  for move in plan.moves {
    expect yard[move.from].pop() == move.container
    expect move.to != move.from and yard[move.to].size < start.height
    yard[move.to].push(move.container)
  }

  expect yard == plan.bay.stacks and plan.bay.height == start.height
  PlainPlan {
    moves: plan.moves.map(move => (Int(move.from), Int(move.to))),
    layout: yard.map(stack => stack.map(container => Int(container.batch))),
    counts: plan.odds.counts,
  }
}

fn takes_arrival(edit search: Search, bay: Bay, batch: Batch) -> Bool {
  arrival.advise(edit search, bay, batch) is :put_on(_, _)
}

fn check_against_model(height: Int, layout: Layout, allowance: Allowance, coming: Batch?) {
  bay = bay_of(height, layout) catch _ { return }
  var search = Search.new()
  found = advise(edit search, bay, allowance, coming)
  is_taken = coming is some(batch) and takes_arrival(edit search, found.advised().bay, batch)
  expect found.awaited == if is_taken { coming } else { none }
  expect (height, layout, coming, found.plans.map(plan => followed(plan, bay)))
    == (height, layout, coming, plain_idle.best_plans(height, layout, allowance, found.awaited))
}

// No arrival, or one in batch 1 to 4.
fn arrival_of(number: u64) -> Batch? { Batch.of(Int(number % 5)) }

test "every small bay gets the model's plans" {
  (height, stacks) = each((4, 1), (2, 2), (3, 2), (4, 2), (1, 3), (2, 3), (3, 3))
  for layout in samples.all_layouts(height, stacks, 4) {
    for number in 0..5 {
      check_against_model(height, layout, 3, arrival_of(u64(number)))
    }
  }
}

test "larger bays get the model's plans" (seed: u64) {
  (height, layout) = samples.random_layout(seed, 6 + Int(seed % 3))
  check_against_model(height, layout, if layout.size <= 3 { 5 } else { 3 }, arrival_of(seed))
}

test "bays of ten and eleven get the model's plans" (seed: u64) {
  (height, layout) = samples.close_contest(seed, each(10, 11))
  check_against_model(height, layout, 2, arrival_of(seed))
}

test "a bay with empty stacks to spare gets the model's plans" (seed: u64) {
  (height, stacks) = samples.close_contest(seed, 4)
  var rng = random.new(seed), layout = stacks + List.filled(5, List<Int>())
  rng.shuffle(edit layout)
  check_against_model(height, layout, 3, arrival_of(seed))
}

test "no idle moves change whether a bay can take an arrival" {
  (height, stacks) = each((2, 2), (3, 2), (4, 2), (2, 3))
  var search = Search.new()
  for layout in samples.all_layouts(height, stacks, 5) {
    bay = bay_of(height, layout) catch _ { continue }
    for (_, left) in plain_idle.all_plans(height, layout, 1) {
      for batch in 1..=4 {
        expect takes_arrival(edit search, bay_of(height, left), batch)
          == takes_arrival(edit search, bay, batch)
      }
    }
  }
}
