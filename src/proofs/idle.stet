// Why the plans that the planner skips can't be better than those that it weighs, and why a plan
// for the narrowed bay is as good in the whole one.
part of idle

// The moves lead to this bay, which has as many orders as the start, and still takes the arrival.
spec fn Planner.has_reached(self, bay: Bay, moves: [Move]) -> Bool {
  leads_to(@start, moves, bay)
    and ideal.orders_with(bay.layout(), @awaited) == ideal.orders_with(@start.layout(), @awaited)
    and (@awaited is not some(batch) or bay.can_spare_slot(batch))
}

// It's the same job as before, and any new best plan is no worse, and has at most `length` moves.
spec fn Planner.follows(self, before: Planner, length: Int) -> Bool {
  @start == before.start
    and @awaited == before.awaited
    and @best.odds.exact_lifts() <= before.best.odds.exact_lifts()
    and @best.moves.size <= max(before.best.moves.size, length)
}

// No plan of up to this many more moves from the bay leaves fewer lifts than the best so far.
spec fn Planner.is_unbeaten(self, bay: Bay, moves: Int) -> Bool {
  ideal.no_plan_beats(bay.height, bay.layout(), @awaited, moves, @best.odds.exact_lifts())
}

// The same, for the plans that begin with this move.
spec fn Planner.is_unbeaten_via(self, bay: Bay, from: Int, to: Int, moves: Int) -> Bool {
  if not ideal.can_shift(bay.height, bay.layout(), from, to) { return true }
  next = ideal.shifted(bay.layout(), from, to)
  ideal.no_plan_beats(bay.height, next, @awaited, moves - 1, @best.odds.exact_lifts())
}

// `filled` is the bay with any arrival on a stack that has room.
spec fn is_filled(filled: Bay, bay: Bay, awaited: Batch?) -> Bool {
  batch = awaited else return filled == bay
  filled.height == bay.height and any at in 0..bay.stacks.size {
    bay.has_room_on(at) and filled.layout() == ideal.received(bay.layout(), at, batch)
  }
}

spec fn stands_for(narrow: Bay, whole: Bay, kept: [Size]) -> Bool {
  narrow.height == whole.height and match_up(narrow.stacks, whole, kept)
}

// These are the stacks that have the `kept` numbers in the whole bay, and its others don't matter.
spec fn match_up(stacks: [[Container]], whole: Bay, kept: [Size]) -> Bool {
  narrowing.are_kept(stacks, whole, kept)
    and ideal.are_interchangeable(ideal.layout_of(stacks), whole.layout())
}

proof fn start_can_be_made(bay: Bay, moves: [Move], length: Int) {
  require replay(bay, moves) is not none, 0 <= length <= moves.size
  claim replay(bay, moves[..length]) is not none

  if length < moves.size { start_can_be_made(bay, moves[..moves.size - 1], length) }
}

// The last of the moves has been made in the whole bay too.
proof fn still_match_up(narrow: Bay, moves: [Move], before: Bay, after: Bay, kept: [Size]) {
  require moves.size > 0

  spec move = moves[moves.size - 1]
  spec earlier = replay(narrow, moves[..moves.size - 1]) else []
  spec later = replay(narrow, moves) else []

  require replay(narrow, moves) is not none, match_up(earlier, before, kept)
  require move.from < kept.size, move.to < kept.size, after.stacks.size == before.stacks.size

  spec from = kept[move.from]
  spec to = kept[move.to]

  require before.stacks[from] == after.stacks[from] + [move.container]
  require after.stacks[to] == before.stacks[to] + [move.container]
  require every at in 0..after.stacks.size {
    if at != from and at != to { after.stacks[at] == before.stacks[at] }
  }

  claim match_up(later, after, kept)

  prove after.layout() == ideal.shifted(before.layout(), from, to)
  prove ideal.layout_of(later) == ideal.shifted(ideal.layout_of(earlier), move.from, move.to)
  ideal.same_shift(ideal.layout_of(earlier), before.layout(), move.from, from, move.to, to)
}

proof fn same_odds(narrow: Plan, whole: Plan, kept: [Size], awaited: Batch?) {
  require stands_for(narrow.bay, whole.bay, kept), narrow.odds == whole.odds
  require has_its_odds(narrow, awaited)
  claim has_its_odds(whole, awaited)

  (a, b, height) = (narrow.bay.layout(), whole.bay.layout(), whole.bay.height)
  if awaited is some(batch) {
    prove every at in 0..kept.size {
      if narrow.bay.has_room_on(at)
          and ideal_odds(narrow.odds, height, ideal.received(a, at, batch)) {
        whole.bay.has_room_on(kept[at])
          and ideal_odds(whole.odds, height, ideal.received(b, kept[at], batch))
      }
    } by {
      ideal.same_arrival(height, a, b, at, kept[at], batch)
    }
  } else {
    ideal.equivalent_orders(a, b)
    ideal.equivalent_lifts(height, a, b)
  }
}
