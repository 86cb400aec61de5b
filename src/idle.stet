// Plans the moves that the crane makes while it's idle, before the next truck comes.
import ./arrival
import ./bay { Batch, Bay, Container }
import ./odds { Odds }
import ./search { Search }

// The number of moves that the crane has time for.
pub type Allowance = Int where 1 <= it <= 5

pub data Move { container: Container, from: Size, to: Size }

// Some moves, the bay that they leave, and the odds of emptying that. If the moves prepare for an
// arrival, it's in the odds, on its best stack, but it isn't in the bay.
pub data Plan { moves: List<Move>, bay: Bay, odds: Odds }

// `plans[n]` is the best plan of up to n moves. `awaited` is the batch of the arrival that they
// prepare for, if there's one that the bay can take.
pub data Restacking { plans: List<Plan>, awaited: Batch? }

pub fn Restacking.advised(self) -> read Plan { @plans[@plans.size - 1] }

pub fn advise(edit search: Search, bay: Bay, allowance: Allowance, coming: Batch?) -> Restacking {
  var planner = Planner.new(edit search, bay, coming)
  var plans: List<Plan> = [planner.best]
  for length in 1..=allowance {
    planner.try_moves(edit search, bay, [], length)
    plans.push(planner.best)
  }

  Restacking { plans, awaited: planner.awaited }
}

// Tries shorter plans first, and plans of one length in the order of their stacks' numbers. That's
// how ties are settled, so a plan has to beat the best so far to replace it.
type Planner { awaited: Batch?, best: Plan }

// Begins with the plan of no moves. Moves never change whether the bay can take an arrival: a
// container that it would trap has no slot to be moved to, and one that's moved leaves a slot free.
fn Planner.new(edit search: Search, bay: Bay, coming: Batch?) -> Planner {
  if coming is some(batch) and arrival.advise(edit search, bay, batch) is :put_on(choice, _) {
    return Planner { awaited: batch, best: Plan { moves: [], bay, odds: choice.odds } }
  }

  Planner { awaited: none, best: Plan { moves: [], bay, odds: search.odds(bay) } }
}

// Tries the plans that go on from `bay`, which `moves` have led to, with just `more` moves.
fn Planner.try_moves(edit self, edit search: Search, bay: Bay, moves: List<Move>, more: Size) {
  if more == 0 { return @weigh(edit search, bay, moves) }
  for from in 0..bay.stacks.size {
    if not bay.has_box_on(from) { continue }
    for to in 0..bay.stacks.size {
      if to == from or not bay.has_room_on(to) { continue }
      var next = bay
      move = Move { container: next.shift(from, to), from, to }
      @try_moves(edit search, next, copy moves + [move], more - 1)
    }
  }
}

// Weighs a plan that's complete, with the arrival on each stack in turn.
fn Planner.weigh(edit self, edit search: Search, bay: Bay, moves: List<Move>) {
  batch = @awaited else return @consider(search.odds(bay), bay, moves)
  for at in 0..bay.stacks.size {
    if not bay.has_room_on(at) { continue }
    var filled = bay
    filled.receive(Container { name: "the arrival", batch }, at)
    @consider(search.odds(filled), bay, moves)
  }
}

// Keeps the plan if it's the best so far.
fn Planner.consider(edit self, odds: Odds, bay: Bay, moves: List<Move>) {
  is_better = if moves.size == @best.moves.size {
    odds.is_better_than(@best.odds)
  } else {
    odds.total_lifts() < @best.odds.total_lifts()
  }

  if is_better { @best = Plan { moves, bay, odds } }
}
