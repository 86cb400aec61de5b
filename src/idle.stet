// Plans the moves that the crane makes while it's idle, before the next truck comes.
import ./bay { Bay, Container }
import ./odds { Odds }
import ./search { Search }

// The number of moves that the crane has time for.
pub type Allowance = Int where 1 <= it <= 5

pub data Move { container: Container, from: Size, to: Size }

// Some moves, the bay that they leave, and the odds of emptying that.
pub data Plan { moves: List<Move>, bay: Bay, odds: Odds }

// The best plan of up to each number of moves, from 0 to `allowance`.
pub fn best_plans(edit search: Search, bay: Bay, allowance: Allowance) -> List<Plan> {
  var planner = Planner { best: Plan { moves: [], bay, odds: search.odds(bay) } }
  var plans: List<Plan> = [planner.best]
  for length in 1..=allowance {
    planner.try_moves(edit search, bay, [], length)
    plans.push(planner.best)
  }

  plans
}

// Tries shorter plans first, and plans of one length in the order of their stacks' numbers. That's
// how ties are settled, so a plan has to beat the best so far to replace it.
type Planner { best: Plan }

// Tries the plans that go on from `bay`, which `moves` have led to, with just `more` moves.
fn Planner.try_moves(edit self, edit search: Search, bay: Bay, moves: List<Move>, more: Size) {
  if more == 0 { return @weigh(edit search, bay, moves) }
  for from in 0..bay.stacks.size {
    if not bay.has_box_on(from) { continue }
    for to in 0..bay.stacks.size {
      if to == from or not bay.has_room_on(to) { continue }
      var next = bay
      move = Move { container: next.shift(from, to), from, to }
      @try_moves(edit search, next, copy moves + [move], more - 1)
    }
  }
}

// Keeps the plan if it's the best so far.
fn Planner.weigh(edit self, edit search: Search, bay: Bay, moves: List<Move>) {
  odds = search.odds(bay)
  is_better = if moves.size == @best.moves.size {
    odds.is_better_than(@best.odds)
  } else {
    odds.total_lifts() < @best.odds.total_lifts()
  }

  if is_better { @best = Plan { moves, bay, odds } }
}
