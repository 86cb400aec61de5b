// Plans the moves that the crane makes while it's idle, before the next truck comes.
import ./arrival { can_take_in }
import ./bay { Batch, Bay, Container, copies, empty_stack_leaves_slack }
import ./bound { parts_per_lift }
import ./crane { Move, leads_to, replay }
import ./ideal
import ./narrowing
import ./odds { Odds }
import ./search { Search, Shape, ideal_odds }

part proofs/idle, proofs/idle_promise

// The number of moves that the crane has time for.
pub type Allowance = Int where 1 <= it <= 5

// Some moves, the bay that they leave, and the odds of emptying that. If the moves prepare for an
// arrival, it's in the odds, on its best stack, but it isn't in the bay.
pub data Plan { moves: List<Move>, bay: Bay, odds: Odds }

// `plans[n]` is the best plan of up to n moves. `awaited` is the batch of the arrival that they
// prepare for, if there's one that the bay can take.
pub data Restacking { plans: List<Plan>, awaited: Batch? } where plans.size > 0

pub fn Restacking.advised(self) -> read Plan { @plans[@plans.size - 1] }

pub fn advise(edit search: Search, bay: Bay, allowance: Allowance, coming: Batch?) -> Restacking {
  claim result.plans.size == allowance + 1
  claim result.awaited
    == if coming is some(batch) and can_take_in(bay, batch) { coming } else { none }

  // The crane can make a plan's moves, and they leave its bay, with every container still in it.
  claim every plan in result.plans { leads_to(bay, plan.moves, plan.bay) }
  claim every plan in result.plans { has_same_containers(plan.bay, bay) }

  // No plan changes whether the bay can take an arrival.
  claim every plan in result.plans { takes_same_arrivals(plan.bay, bay) }

  // A plan's odds are those of its bay, and no plan of up to as many moves leaves fewer lifts.
  claim every allowed, plan in result.plans {
    plan.moves.size <= allowed
      and has_its_odds(plan, result.awaited)
      and ideal.no_plan_beats(
        bay.height,
        bay.layout(),
        result.awaited,
        allowed,
        plan.odds.exact_lifts(),
      )
  }

  (narrow, kept) = narrowed(bay)
  var planner = Planner.new(edit search, narrow, coming), plans = List<Plan>()
  spec awaited = planner.awaited
  for length in 0..allowance + 1 {
    invariant planner.start == narrow and planner.awaited == awaited and plans.size == length
    invariant planner.best.moves.size <= length

    planner.try_moves(edit search, narrow, [], length)
    spec lifts = planner.best.odds.exact_lifts()
    proof ideal.same_plans(bay.height, bay.layout(), narrow.layout(), awaited, length, lifts)
    plans.push(planner.widened_best(bay, kept))
  }

  Restacking { plans, awaited: planner.awaited }
}

pub spec fn takes_same_arrivals(a: Bay, b: Bay) -> Bool {
  every batch: Batch { can_take_in(a, batch) == can_take_in(b, batch) }
}

pub spec fn has_same_containers(a: Bay, b: Bay) -> Bool {
  every container: Container { copies(a.stacks, container) == copies(b.stacks, container) }
}

// The odds are those of the plan's bay, with any arrival on a stack that has room.
pub spec fn has_its_odds(plan: Plan, awaited: Batch?) -> Bool {
  batch = awaited else return ideal_odds(plan.odds, plan.bay.height, plan.bay.layout())
  any at in 0..plan.bay.stacks.size {
    plan.bay.has_room_on(at)
      and ideal_odds(plan.odds, plan.bay.height, ideal.received(plan.bay.layout(), at, batch))
  }
}

// The bay that plans are tried in, and its stacks' numbers in the whole one. Unlike a search, a
// plan may have an arrival still to stack.
fn narrowed(bay: Bay) -> (Bay, List<Size>) {
  claim never panics except [prelude.Slice.sum, bay.slack]
  claim stands_for(result.0, bay, result.1)
  claim takes_same_arrivals(result.0, bay)

  (narrow, kept) = narrowing.without_spare_stacks(bay, arrivals: 1)
  proof ideal.equivalence_is_mutual(narrow.layout(), bay.layout())

  // If any stack was dropped, both bays have an empty one, so no arrival can trap a container.
  proof empty_stack_leaves_slack(bay.height, narrow.stacks)
  proof empty_stack_leaves_slack(bay.height, bay.stacks)  // And the same for the whole bay.
  (narrow, kept)
}

// Tries shorter plans first, and plans of one length in the order of their stacks' numbers. That's
// how ties are settled, so a plan has to beat the best so far to replace it.
type Planner {
  start: Bay,
  awaited: Batch?,
  best: Plan,
  // The most moves that have been tried from each shape of bay. A later plan that comes to it with
  // no more in hand can only match one that's shorter or earlier.
  tried: Map<Shape, Size> = Map(),
}
  claim leads_to(@start, @best.moves, @best.bay) and has_its_odds(@best, @awaited)
  claim @best.odds.exact_orders() == ideal.orders_with(@start.layout(), @awaited)
  claim if @awaited is some(batch) { @start.can_spare_slot(batch) }
  claim every shape, most in @tried {
    ideal.no_plan_beats(shape.height, shape.stacks, @awaited, most, @best.odds.exact_lifts())
  }

// Begins with the plan of no moves. Moves never change whether the bay can take an arrival: a
// container that it would trap has no slot to be moved to, and one that's moved leaves a slot free.
fn Planner.new(edit search: Search, bay: Bay, coming: Batch?) -> Planner {
  claim result.start == bay and result.best.moves.size == 0
  claim result.awaited
    == if coming is some(batch) and can_take_in(bay, batch) { coming } else { none }

  if coming is some(batch) and arrival.advise(edit search, bay, batch) is :put_on(choice, _) {
    proof ideal.orders_with_arrival(bay.layout(), choice.stack, batch)
    return Planner { start: bay, awaited: batch, best: Plan { moves: [], bay, odds: choice.odds } }
  }

  Planner { start: bay, awaited: none, best: Plan { moves: [], bay, odds: search.odds(bay) } }
}

// The best plan, with its moves made in the whole bay and not the narrowed one.
fn Planner.widened_best(self, take bay: Bay, kept: [Size]) -> Plan {
  proved require stands_for(@start, bay, kept)
  claim leads_to(old bay, result.moves, result.bay) and has_same_containers(result.bay, old bay)
  claim result.moves.size == @best.moves.size and result.odds == @best.odds
  claim has_its_odds(result, @awaited) and takes_same_arrivals(result.bay, old bay)

  var moves = List<Move>()
  for at, move in @best.moves {
    invariant moves.size == at
      and leads_to(old bay, moves, bay)
      and has_same_containers(bay, old bay)
    invariant takes_same_arrivals(bay, old bay)
    invariant replay(@start, @best.moves[..at]) is some(stacks) and match_up(stacks, bay, kept)

    proof start_can_be_made(@start, @best.moves, at + 1)
    (from, to) = (kept[move.from], kept[move.to])
    spec before = bay
    moves.push(Move { container: bay.shift(from, to), from, to })
    prove before.has_room_on(to) and bay.has_room_on(from)
    proof still_match_up(@start, @best.moves[..at + 1], before, bay, kept)
  }

  plan = Plan { moves, bay, odds: @best.odds }
  proof same_odds(@best, plan, kept, @awaited)
  plan
}

// Tries the plans that go on from `bay`, which `moves` have led to, with just `more` moves.
fn Planner.try_moves(edit self, edit search: Search, bay: Bay, moves: List<Move>, more: Size) {
  proved require @has_reached(bay, moves) and moves.size + more <= 5
  proved require more == 0 or @is_unbeaten(bay, more - 1)
  claim @follows(old self, moves.size + more) and @is_unbeaten(bay, more)

  spec lifts = @best.odds.exact_lifts()
  least = bound.least_after_moves(bay, more)
  if not @could_win(moves.size + more, least) {
    proof bound.moving_bound_is_safe(bay.height, bay.layout(), @awaited, more, least, lifts)
    return
  }

  shape = Shape.of(bay)
  if @tried.get(shape) is some(most) and most >= more {
    proof ideal.same_plans(bay.height, bay.layout(), shape.stacks, @awaited, most, lifts)
    return
  }

  if more == 0 {
    @weigh(edit search, bay, moves)
  } else {
    @try_each_move(edit search, bay, moves, more)
  }

  proof ideal.same_plans(
    bay.height,
    shape.stacks,
    bay.layout(),
    @awaited,
    more,
    @best.odds.exact_lifts(),
  )
  @tried[shape] = more
}

fn Planner.try_each_move(edit self, edit search: Search, bay: Bay, moves: List<Move>, more: Size) {
  proved require @has_reached(bay, moves) and moves.size + more <= 5
  proved require more > 0 and @is_unbeaten(bay, more - 1)
  claim @follows(old self, moves.size + more) and @is_unbeaten(bay, more)

  for from in 0..bay.stacks.size {
    invariant @follows(old self, moves.size + more)
    invariant every done in 0..from {
      every to in 0..bay.stacks.size { @is_unbeaten_via(bay, done, to, more) }
    }

    if not bay.has_box_on(from) { continue }
    for to in 0..bay.stacks.size {
      invariant @follows(old self, moves.size + more)
      invariant every done in 0..from {
        every other in 0..bay.stacks.size { @is_unbeaten_via(bay, done, other, more) }
      }

      invariant every done in 0..to { @is_unbeaten_via(bay, from, done, more) }

      if to == from or not bay.has_room_on(to) { continue }
      var next = bay
      move = Move { container: next.shift(from, to), from, to }
      proof ideal.moves_keep_orders(bay.layout(), @awaited, from, to)
      prove @is_unbeaten(bay, more - 1)
      @try_moves(edit search, next, copy moves + [move], more - 1)
    }
  }
}

// Weighs a plan that's complete, with the arrival on each stack in turn.
fn Planner.weigh(edit self, edit search: Search, bay: Bay, moves: List<Move>) {
  proved require @has_reached(bay, moves)
  claim @follows(old self, moves.size) and @is_unbeaten(bay, 0)

  batch = @awaited else return @consider(edit search, bay, moves, bay)
  for at in 0..bay.stacks.size {
    invariant every done in 0..at {
      if bay.has_room_on(done) {
        @best.odds.exact_lifts()
          <= ideal.fewest_lifts(bay.height, ideal.received(bay.layout(), done, batch))
      }
    }

    if not bay.has_room_on(at) { continue }
    proof ideal.orders_with_arrival(bay.layout(), at, batch)
    @consider(edit search, bay, moves, arrival.trial_bay(bay, batch, at))
  }
}

// Keeps the plan if it's the best so far. `judged` is its bay with any arrival in it.
fn Planner.consider(edit self, edit search: Search, bay: Bay, moves: List<Move>, judged: Bay) {
  proved require @has_reached(bay, moves) and is_filled(judged, bay, @awaited)
  proved require ideal.pickup_orders(judged.layout()) == @best.odds.exact_orders()
  claim @follows(old self, moves.size)
  claim @best.odds.exact_lifts() <= ideal.fewest_lifts(judged.height, judged.layout())

  least = bound.least_after_moves(judged, 0)
  proof bound.lower_bound_is_safe(judged.height, judged.layout(), least)
  if not @could_win(moves.size, least) { return }
  odds = search.odds_within(judged, @best.odds.orders(), @lifts_allowed(moves.size)) else return
  if odds.is_better_than(@best.odds) { @best = Plan { moves, bay, odds } }
}

// The most lifts, over all the orders, that a plan of this length can leave and still win. A tie
// can only be won by as few moves and a milder worst case, and none is milder than a certainty.
fn Planner.lifts_allowed(self, length: Int) -> Int {
  claim @best.odds.exact_lifts() - 1 <= result <= @best.odds.exact_lifts()

  can_win_tie = length == @best.moves.size and not @best.odds.is_certain()
  @best.odds.total_lifts() - if can_win_tie { 0 } else { 1 }
}

// `least` is a lower bound on the plan's expected lifts, in parts of a lift.
fn Planner.could_win(self, length: Int, least: Int) -> Bool {
  claim result
    or (@best.odds.exact_lifts() - 1) * parts_per_lift < least * @best.odds.exact_orders()

  least * @best.odds.orders() <= @lifts_allowed(length) * parts_per_lift
}
