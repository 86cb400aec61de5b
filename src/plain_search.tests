// A second model, for bays that are too large to list every pickup order. It uses none of the
// program's code, and tries every stack for every box, with no bound. Its only shortcut is to
// remember the layouts that it has solved.
import ./model { Layout }

// For each layout, with its stacks sorted, how many orders take each number of extra lifts.
pub data PlainSearch { height: Int, solved: Map<Layout, List<Int>> = Map() }

// The crane mustn't be able to get stuck in the layout.
pub fn PlainSearch.counts(edit self, layout: Layout) -> List<Int> {
  earliest = layout.flatten().min() else return [1]
  stacks = layout.sorted()
  if @solved.get(stacks) is some(known) { return known }

  var counts = List<Int>()
  for from, stack in stacks {
    for tier, batch in stack {
      if batch != earliest { continue }
      for lifts, count in @dig(stacks, from, tier) {
        if lifts == counts.size { counts.push(0) }
        counts[lifts] += count
      }
    }
  }

  @solved[stacks] = counts
  counts
}

fn PlainSearch.dig(edit self, take stacks: Layout, from: Int, tier: Int) -> List<Int> {
  top = stacks[from].pop() else panic("the container is there")
  if stacks[from].size == tier { return @counts(stacks) }

  var plans = List<List<Int>>()
  for to in 0..stacks.size {
    if to == from or stacks[to].size == @height { continue }
    var next = stacks
    next[to].push(top)
    plans.push([0] + @dig(next, from, tier))
  }

  plans.min_by(counts => (model.total(counts), counts.size, counts.reversed()))
    else panic("the crane is stuck")
}
