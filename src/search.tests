import ./model { Layout }
import ./plain_search { PlainSearch }
import ./samples { bay_of }

// None if the bay is refused.
fn counts(height: Int, layout: Layout) -> List<Int>? {
  bay = bay_of(height, layout) catch _ { return none }
  var search = Search.new()
  search.odds(bay).counts
}

expect counts(3, [[], []]) == [1]
expect counts(3, [[3, 2, 1]]) == [1]
expect counts(2, [[1, 2], []]) == [0, 1]
expect counts(2, [[1, 1], []]) == [1, 1]

// The height limit keeps the 3 off the 4, so it has to go on the 2 and be moved again.
expect counts(3, [[1, 3], [2], [5, 4]]) == [0, 1]
expect counts(2, [[1, 3], [2], [5, 4]]) == [0, 0, 1]

// The 2 has to go on one of the others in its batch, which leaves before it half of the time. A
// plan that knew the order would only move it again in the third of orders where it leaves last.
expect counts(2, [[1, 2], [2], [2]]) == [0, 3, 3]

test "every small bay has the model's odds, and is refused only if it can get stuck" {
  (height, stacks) = each((5, 1), (2, 2), (3, 2), (4, 2), (5, 2), (1, 3), (2, 3), (3, 3), (2, 4))
  for layout in samples.all_layouts(height, stacks, 5) {
    expect (layout, counts(height, layout)) == (layout, model.best_counts(height, layout))
  }
}

test "larger bays have the model's odds" (seed: u64) {
  (height, layout) = samples.random_layout(seed, 6 + Int(seed % 3))
  expect (height, layout, counts(height, layout))
    == (height, layout, model.best_counts(height, layout))
}

test "spare empty stacks change nothing" {
  for layout in samples.all_layouts(4, 1, 4) {
    wide = layout + List.filled(5, List<Int>())
    expect (layout, counts(4, wide)) == (layout, model.best_counts(4, wide))
  }
}

test "a large batch has the model's odds" {
  layout: Layout = [[1, 1, 1], [1, 1, 1], [1]]
  expect counts(4, layout) == model.best_counts(4, layout)
}

// In each of these, a way whose bound only equals the best so far has the milder worst case.
test "the bound doesn't hide a tie" {
  layouts: List<Layout> = [[[2, 1, 3, 1, 1], [], [1]], [[1, 2, 1, 3], [2], [1]]]
  for layout in layouts { expect counts(6, layout) == model.best_counts(6, layout) }
}

// Compares the bay, and every bay that any plan for it can lead to.
fn check_against_plain_search(height: Int, layout: Layout) {
  var plain = PlainSearch { height }, search = Search.new()
  _ = plain.counts(layout)
  for later, expected in plain.solved {
    expect (height, later, search.odds(bay_of(height, later)).counts) == (height, later, expected)
  }
}

test "bays of ten and eleven have the odds of a search with no bound" (seed: u64) {
  (height, layout) = samples.close_contest(seed, each(10, 11))
  check_against_plain_search(height, layout)
}

// The first way that's tried comes within a fifth of a lift of the bound, and another is better.
test "the search goes on when it's only close to the bound" {
  layout: Layout = [[3, 4, 1, 3], [1, 1, 3, 1], [4], []]
  found = counts(4, layout) else panic("the bay is accepted")
  expect model.total(found) * 24 == found.sum() * 101
  check_against_plain_search(4, layout)
}

test "the two models agree" (seed: u64) {
  (height, layout) = samples.random_layout(seed, 6)
  listed = model.best_counts(height, layout) else return
  var plain = PlainSearch { height }
  expect (height, layout, plain.counts(layout)) == (height, layout, listed)
}

test "a limit on the lifts only hides odds that are over it" (seed: u64) {
  (height, layout) = samples.close_contest(seed, each(0, 5, 9))
  var plain = PlainSearch { height }, search = Search.new()
  bay = bay_of(height, layout)
  expected = plain.counts(layout)
  lifts = model.total(expected)
  expect search.odds_within(bay, expected.sum(), lifts - 1) is none
  expect search.odds_within(bay, expected.sum(), lifts)?.counts == expected
}
