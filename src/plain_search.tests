// A second model, for bays that are too large to list every pickup order. It uses none of the
// program's code, and tries every stack for every box, with no bound. Its only shortcut is to
// remember the layouts that it has solved.
import ./model { Layout }

// For each layout, with its stacks sorted, how many orders take each number of extra lifts.
pub data PlainSearch { height: Int, solved: Map<Layout, List<Int>> = Map() }

// The crane mustn't be able to get stuck in the layout.
pub fn PlainSearch.counts(edit self, layout: Layout) -> List<Int> {
  earliest = layout.flatten().min() else return [1]
  stacks = layout.sorted()
  if @solved.get(stacks) is some(known) { return known }

  var counts = List<Int>()
  for from, stack in stacks {
    for tier, batch in stack {
      if batch != earliest { continue }
      for lifts, count in @dig(stacks, from, tier) {
        if lifts == counts.size { counts.push(0) }
        counts[lifts] += count
      }
    }
  }

  @solved[stacks] = counts
  counts
}

fn PlainSearch.dig(edit self, take stacks: Layout, from: Int, tier: Int) -> List<Int> {
  if stacks[from].size > tier + 1 { return @best_move(stacks, from, tier).counts }
  _ = stacks[from].pop()
  @counts(stacks)
}

// A stack for a box, and the counts if it's put there.
pub data Plan { stack: Int, counts: List<Int> }

// Where the top box goes, when a truck has come for this tier of stack `from`.
pub fn PlainSearch.best_move(edit self, take stacks: Layout, from: Int, tier: Int) -> Plan {
  top = stacks[from].pop() else panic("there's a box to move")
  var plans = List<Plan>()
  for to in 0..stacks.size {
    if to == from or stacks[to].size == @height { continue }
    var next = stacks
    next[to].push(top)
    plans.push(Plan { stack: to, counts: [0] + @dig(next, from, tier) })
  }

  best_of(plans)
}

// A plan for each stack that has room for an arrival.
pub fn PlainSearch.arrival_plans(edit self, layout: Layout, batch: Int) -> List<Plan> {
  var plans = List<Plan>()
  for to in 0..layout.size {
    var next = layout
    next[to].push(batch)
    if next[to].size <= @height { plans.push(Plan { stack: to, counts: @counts(next) }) }
  }

  plans
}

// The fewest lifts, then the mildest worst case, then the first stack.
pub fn best_of(plans: [Plan]) -> Plan {
  plans.min_by(plan => (model.total(plan.counts), plan.counts.size, plan.counts.reversed()))
    else panic("the crane is stuck")
}
