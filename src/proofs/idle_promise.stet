// What a planner gets by following the advice for idle moves, or by ignoring it.
part of idle

// The odds that are printed after the advised moves, with the arrival on its advised stack if it's
// taken in, have the table's orders and lifts. Whatever other moves the crane makes in that time,
// it's left with as many orders, and no fewer lifts. Nothing calls this. It's a function because a
// lemma can't edit a Search.
pub fn keeps_promise(
  edit search: Search,
  edit later: Search,
  bay: Bay,
  allowance: Allowance,
  coming: Batch?,
  rival: [(Size, Size)],
) -> Bool {
  claim result

  restacking = advise(edit search, bay, allowance, coming)
  plan = restacking.advised()
  spec awaited = restacking.awaited
  spec lifts = plan.odds.exact_lifts()
  proof after_moves(bay, plan.moves, awaited, allowance, lifts)
  spec batch = awaited else 1
  prove every at in 0..plan.bay.stacks.size {
    ideal.pickup_orders(ideal.received(plan.bay.layout(), at, batch))
      == ideal.orders_with(plan.bay.layout(), batch)
  } by {
    ideal.orders_with_arrival(plan.bay.layout(), at, batch)
  }

  var other = bay
  for made, (from, to) in rival {
    invariant other.height == bay.height and takes_same_arrivals(other, bay)
    invariant ideal.orders_with(other.layout(), awaited) == ideal.orders_with(bay.layout(), awaited)
    invariant made <= allowance
      and ideal.no_plan_beats(bay.height, other.layout(), awaited, allowance - made, lifts)

    if made == allowance or from == to or not other.has_box_on(from) or not other.has_room_on(to) {
      return true
    }

    proof ideal.moves_keep_orders(other.layout(), awaited, from, to)
    _ = other.shift(from, to)
    prove other.has_room_on(from)
  }

  followed = printed_odds(edit later, plan.bay, coming)
  ignored = printed_odds(edit later, other, coming)
  followed.orders() == plan.odds.orders()
    and followed.total_lifts() == plan.odds.total_lifts()
    and ignored.orders() == plan.odds.orders()
    and ignored.total_lifts() >= plan.odds.total_lifts()
}

// The last odds that are printed for a bay.
fn printed_odds(edit search: Search, bay: Bay, coming: Batch?) -> Odds {
  spec awaited = if coming is some(batch) and can_take_in(bay, batch) { coming } else { none }
  claim result.exact_orders() == ideal.orders_with(bay.layout(), awaited)
  claim ideal.takes_at_least(bay.height, bay.layout(), awaited, result.exact_lifts())
  claim not ideal.takes_at_least(bay.height, bay.layout(), awaited, result.exact_lifts() + 1)

  if coming is some(batch) and arrival.advise(edit search, bay, batch) is :put_on(choice, _) {
    proof ideal.orders_with_arrival(bay.layout(), choice.stack, batch)
    return choice.odds
  }

  search.odds(bay)
}

// Moves use up the crane's time, and leave the orders as they were.
proof fn after_moves(bay: Bay, moves: [Move], awaited: Batch?, allowed: Int, lifts: Int) {
  require replay(bay, moves) is not none, moves.size <= allowed
  require ideal.no_plan_beats(bay.height, bay.layout(), awaited, allowed, lifts)

  spec left = ideal.layout_of(replay(bay, moves) else [])
  claim ideal.no_plan_beats(bay.height, left, awaited, allowed - moves.size, lifts)
  claim ideal.orders_with(left, awaited) == ideal.orders_with(bay.layout(), awaited)

  if moves.last() is some(move) {
    earlier = moves[..moves.size - 1]
    after_moves(bay, earlier, awaited, allowed, lifts)
    before = ideal.layout_of(replay(bay, earlier) else [])
    prove left == ideal.shifted(before, move.from, move.to)
    ideal.moves_keep_orders(before, awaited, move.from, move.to)
  }
}
