// A slow, plain version of the rules for idle moves, which uses none of the program's code. It
// lists every plan, and sorts them by their expected lifts, then by their number of moves, then by
// their worst case, and last by the numbers of their stacks.
import ./model { Layout }
import ./plain_search { PlainSearch }

// Each move's two stacks, the layout that they leave, and how many orders then take each number of
// extra lifts.
pub data PlainPlan { moves: List<(Int, Int)>, layout: Layout, counts: List<Int> }

// The best plan of up to each number of moves, from 0 to `most`. The bay has to be able to take the
// arrival, if there is one.
pub fn best_plans(height: Int, layout: Layout, most: Int, arrival: Int?) -> List<PlainPlan> {
  var plain = PlainSearch { height }
  plans = all_plans(height, layout, most).map(((moves, left)) => {
    counts = if arrival is some(batch) {
      plain_search.best_of(plain.arrival_plans(left, batch)).counts
    } else {
      plain.counts(left)
    }

    PlainPlan { moves, layout: left, counts }
  })

  List.filled_by(most + 1, allowed => best_of(plans.filter(plan => plan.moves.size <= allowed)))
}

fn best_of(plans: [PlainPlan]) -> PlainPlan {
  plans.min_by(plan => {
    worst_case = (plan.counts.size, plan.counts.reversed())
    (model.total(plan.counts), plan.moves.size, worst_case, plan.moves)
  }) else panic("making no move is a plan")
}

pub fn all_plans(height: Int, layout: Layout, most: Int) -> List<(List<(Int, Int)>, Layout)> {
  var plans: List<(List<(Int, Int)>, Layout)> = [([], layout)]
  if most == 0 { return plans }
  for from in 0..layout.size {
    for to in 0..layout.size {
      var next = layout
      next[to].push(next[from].pop() else continue)
      if to == from or next[to].size > height { continue }
      for (rest, left) in all_plans(height, next, most - 1) {
        plans.push(([(from, to)] + rest, left))
      }
    }
  }

  plans
}
