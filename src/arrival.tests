import ./model { Layout }
import ./samples { bay_of }

// The stack and its counts, or none if the arrival is turned away.
fn advised(edit search: Search, bay: Bay, batch: Batch) -> (Int, List<Int>)? {
  :put_on(best, _) = advise(edit search, bay, batch) else return none
  (best.stack, best.odds.counts)
}

fn modeled(height: Int, layout: Layout, batch: Int) -> (Int, List<Int>)? {
  var plans = List<(Int, List<Int>)>()
  for at in 0..layout.size {
    var next = layout
    next[at].push(batch)
    if next[at].size <= height and model.best_counts(height, next) is some(counts) {
      plans.push((at, counts))
    }
  }

  plans.min_by(((_, counts)) => (model.total(counts), counts.size, counts.reversed()))
}

// One search serves them all, to show that what it remembers doesn't change its answers.
test "every small bay gets the model's advice" {
  var search = Search.new()
  for (height, stacks) in [(4, 1), (2, 2), (3, 2), (4, 2), (1, 3), (2, 3), (3, 3)] {
    for layout in samples.all_layouts(height, stacks, 4) {
      bay = bay_of(height, layout) catch _ { continue }
      for batch in 1..=4 {
        expect (height, layout, batch, advised(edit search, bay, batch))
          == (height, layout, batch, modeled(height, layout, batch))
      }
    }
  }
}

test "larger bays get the model's advice" (seed: u64) {
  (height, layout) = samples.random_layout(seed, 6)
  bay = bay_of(height, layout) catch _ { return }
  batch = 1 + Int(seed % 5)
  var search = Search.new()
  expect advised(edit search, bay, batch) == modeled(height, layout, batch)
}

fn bounds(layout: Layout) -> List<(Int, Int?)> {
  spans(bay_of(9, layout + [[]])).map(span => (span.first, span.last))
}

expect bounds([]) == [(1, none)]
expect bounds([[7, 3], [3, 4]]) == [(1, 2), (3, 3), (4, 4), (5, 6), (7, 7), (8, none)]
expect bounds([[1, Int.max_value()]]).last() == (Int.max_value(), Int.max_value())

test "each batch is in one span, and gets the advice of that span's first" (seed: u64) {
  (height, layout) = samples.random_layout(seed, 5)
  bay = bay_of(height, layout.map(stack => stack.map(batch => batch * 3))) catch _ { return }
  var search = Search.new()
  for batch in 1..25 {
    holding = spans(bay).filter(span => span.first <= batch <= (span.last else batch))
    expect holding.size == 1
    expect advised(edit search, bay, batch) == advised(edit search, bay, holding[0].first)
  }
}
