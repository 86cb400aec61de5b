// Plans the moves that the crane makes while it's idle, before the next truck comes.
import ./arrival
import ./bay { Batch, Bay, Container, Stack }
import ./bound { parts_per_lift }
import ./odds { Odds }
import ./search { Search, Shape }

// The number of moves that the crane has time for.
pub type Allowance = Int where 1 <= it <= 5

pub data Move { container: Container, from: Size, to: Size }

// Some moves, the bay that they leave, and the odds of emptying that. If the moves prepare for an
// arrival, it's in the odds, on its best stack, but it isn't in the bay.
pub data Plan { moves: List<Move>, bay: Bay, odds: Odds }

// `plans[n]` is the best plan of up to n moves. `awaited` is the batch of the arrival that they
// prepare for, if there's one that the bay can take.
pub data Restacking { plans: List<Plan>, awaited: Batch? }

pub fn Restacking.advised(self) -> read Plan { @plans[@plans.size - 1] }

pub fn advise(edit search: Search, bay: Bay, allowance: Allowance, coming: Batch?) -> Restacking {
  (narrow, kept) = narrowed(bay)
  var planner = Planner.new(edit search, narrow, coming), plans = List<Plan>()
  for length in 0..allowance + 1 {
    planner.try_moves(edit search, narrow, [], length)
    plans.push(widened(planner.best, bay, kept))
  }

  Restacking { plans, awaited: planner.awaited }
}

// The bay without the empty stacks that no plan needs, and the numbers of the stacks that are kept.
// The first empty ones stay, one for each container and an arrival, so ties go the same way.
fn narrowed(bay: Bay) -> (Bay, List<Size>) {
  var stacks = List<Stack>(), kept = List<Size>(), spare = bay.size() + 1
  for at, stack in bay.stacks {
    if stack.is_empty() {
      if spare == 0 { continue }
      spare -= 1
    }

    stacks.push(stack)
    kept.push(at)
  }

  (Bay.new(bay.height, stacks) catch _ { panic("an empty stack can take any box") }, kept)
}

// Makes a plan's moves, which are for the narrowed bay, in the whole one.
fn widened(plan: Plan, take bay: Bay, kept: [Size]) -> Plan {
  var moves = List<Move>()
  for move in plan.moves {
    (from, to) = (kept[move.from], kept[move.to])
    moves.push(Move { container: bay.shift(from, to), from, to })
  }

  Plan { moves, bay, odds: plan.odds }
}

// Tries shorter plans first, and plans of one length in the order of their stacks' numbers. That's
// how ties are settled, so a plan has to beat the best so far to replace it.
type Planner {
  awaited: Batch?,
  best: Plan,
  // The most moves that have been tried from each shape of bay. A later plan that comes to it with
  // no more in hand can only match one that's shorter or earlier.
  tried: Map<Shape, Size> = Map(),
}

// Begins with the plan of no moves. Moves never change whether the bay can take an arrival: a
// container that it would trap has no slot to be moved to, and one that's moved leaves a slot free.
fn Planner.new(edit search: Search, bay: Bay, coming: Batch?) -> Planner {
  if coming is some(batch) and arrival.advise(edit search, bay, batch) is :put_on(choice, _) {
    return Planner { awaited: batch, best: Plan { moves: [], bay, odds: choice.odds } }
  }

  Planner { awaited: none, best: Plan { moves: [], bay, odds: search.odds(bay) } }
}

// Tries the plans that go on from `bay`, which `moves` have led to, with just `more` moves.
fn Planner.try_moves(edit self, edit search: Search, bay: Bay, moves: List<Move>, more: Size) {
  if not @could_win(moves.size + more, bound.least_after_moves(bay, more)) { return }
  shape = Shape.of(bay)
  if @tried.get(shape) is some(most) and most >= more { return }

  if more == 0 {
    @weigh(edit search, bay, moves)
  } else {
    @try_each_move(edit search, bay, moves, more)
  }

  @tried[shape] = more
}

fn Planner.try_each_move(edit self, edit search: Search, bay: Bay, moves: List<Move>, more: Size) {
  for from in 0..bay.stacks.size {
    if not bay.has_box_on(from) { continue }
    for to in 0..bay.stacks.size {
      if to == from or not bay.has_room_on(to) { continue }
      var next = bay
      move = Move { container: next.shift(from, to), from, to }
      @try_moves(edit search, next, copy moves + [move], more - 1)
    }
  }
}

// Weighs a plan that's complete, with the arrival on each stack in turn.
fn Planner.weigh(edit self, edit search: Search, bay: Bay, moves: List<Move>) {
  batch = @awaited else return @consider(edit search, bay, moves, bay)
  for at in 0..bay.stacks.size {
    if not bay.has_room_on(at) { continue }
    var filled = bay
    filled.receive(Container { name: "the arrival", batch }, at)
    @consider(edit search, bay, moves, filled)
  }
}

// Keeps the plan if it's the best so far. `judged` is its bay with any arrival in it.
fn Planner.consider(edit self, edit search: Search, bay: Bay, moves: List<Move>, judged: Bay) {
  if not @could_win(moves.size, bound.least_after_moves(judged, 0)) { return }
  odds = search.odds_within(judged, @best.odds.orders(), @lifts_allowed(moves.size)) else return
  if odds.is_better_than(@best.odds) { @best = Plan { moves, bay, odds } }
}

// The most lifts, over all the orders, that a plan of this length can leave and still win. A tie
// can only be won by as few moves and a milder worst case, and none is milder than a certainty.
fn Planner.lifts_allowed(self, length: Int) -> Int {
  can_win_tie = length == @best.moves.size and not @best.odds.is_certain()
  @best.odds.total_lifts() - if can_win_tie { 0 } else { 1 }
}

// `least` is a lower bound on the plan's expected lifts, in parts of a lift.
fn Planner.could_win(self, length: Int, least: Int) -> Bool {
  least * @best.odds.orders() <= @lifts_allowed(length) * parts_per_lift
}
