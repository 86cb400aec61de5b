// Finds the odds under the best advice. The search alternates between chance, which sends any truck
// of the earliest batch, and choice, which sets aside the boxes above that truck's container. A
// choice is made before the next truck is drawn, so it can't depend on it.
import ./bay { Batch, Bay, Spot, Stack, are_alike, batches, empty_stack_is_enough }
import ./bound { parts_per_lift }
import ./ideal
import ./odds { Odds }

// Remembers the bays that it has solved.
pub type Search { solved: Map<Shape, Odds> }
  claim every shape, odds in @solved { odds.exact_orders() == ideal.pickup_orders(shape.stacks) }

// All that a bay's odds depend on. The containers' names and the order of the stacks don't matter.
type Shape { height: Int, stacks: List<List<Batch>> }

fn Shape.of(bay: Bay) -> Shape {
  claim result.height == bay.height and ideal.are_equivalent(result.stacks, bay.layout())

  var stacks = bay.stacks.map(batches)
  prove stacks == bay.layout()
  stacks.sort()
  proof ideal.reordering_is_equivalent(stacks, bay.layout())
  Shape { height: bay.height, stacks }
}

pub fn Search.new() -> Search { Search { solved: Map() } }

// The odds of emptying the bay, before the next truck is known.
pub fn Search.odds(edit self, bay: Bay) -> Odds {
  // The odds are out of just as many orders as the trucks can come in.
  claim result.exact_orders() == ideal.pickup_orders(bay.layout())

  spec layout = bay.layout()
  proof ideal.orders_add_up(layout)
  if bay.size() == 0 { return Odds.of_empty_bay() }
  if without_spare_stacks(bay) is some(narrower) {
    proof ideal.equivalent_orders(narrower.layout(), layout)
    return @odds(narrower)
  }

  shape = Shape.of(bay)
  proof ideal.equivalent_orders(shape.stacks, layout)
  if @solved.get(shape) is some(known) { return known }

  var odds = Odds.zero()
  for from, stack in bay.stacks {
    invariant odds.exact_orders() == ideal.orders_in_stacks(layout, from)

    for tier in 0..stack.size {
      invariant odds.exact_orders()
        == ideal.orders_in_stacks(layout, from) + ideal.orders_in_stack(layout, from, tier)

      spot = Spot { stack: from, tier }
      if bay.is_due(spot) { odds.add(@dig(bay, spot)) }
    }
  }

  @solved[shape] = odds
  odds
}

// The best stack for the top box above `spot`, now that a truck has come for the container there.
pub fn Search.best_place(edit self, bay: Bay, spot: Spot) -> Size {
  proved require bay.is_due(spot) and bay.boxes_above(spot) > 0
  claim result != spot.stack and bay.has_room_on(result)

  places = distinct_places(bay, spot)
  var best = places[0], best_odds = @dig_via(bay, spot, best)
  for to in places[1..] {
    odds = @dig_via(bay, spot, to)
    if odds.is_better_than(best_odds) {
      best = to
      best_odds = odds
    }
  }

  best
}

// With an empty stack for every container, more of them can't help, and would only slow the search.
// Returns none if there's none to spare.
fn without_spare_stacks(bay: Bay) -> Bay? {
  claim never panics except [prelude.Slice.sum, bay.slack]
  claim if result is some(narrower) {
    narrower.height == bay.height and ideal.are_equivalent(narrower.layout(), bay.layout())
  }

  if bay.stacks.count(stack => stack.is_empty()) <= bay.size() { return none }
  var stacks = bay.stacks.filter(stack => not stack.is_empty())
  stacks.grow_by(bay.size(), [])
  proof empty_stack_is_enough(bay.height, stacks)
  Bay.new(bay.height, stacks) catch _ { panic("the empty stacks can take any box") }
}

// The odds of emptying the bay, now that a truck has come for the container at `spot`.
fn Search.dig(edit self, bay: Bay, spot: Spot) -> Odds {
  proved require bay.is_due(spot)
  claim result.exact_orders() == ideal.orders_beginning(bay.layout(), spot.stack, spot.tier)

  var contest = Contest { spot, lifts: bay.boxes_above(spot), least: bound.least_lifts(bay, spot) }
  @try_places(bay, edit contest, 0)
  contest.best else panic("there's always a place to set a box aside")
}

// The same, if the top box goes to stack `to`.
fn Search.dig_via(edit self, take bay: Bay, spot: Spot, to: Size) -> Odds {
  proved require bay.is_due(spot) and bay.boxes_above(spot) > 0
  proved require to != spot.stack and bay.has_room_on(to)

  _ = bay.shift(spot.stack, to)
  @dig(bay, spot).plus_lifts(1)
}

// The ways to dig out one container. They all take the same `lifts` now, and differ in what comes
// later. `least` is a lower bound on them all, in parts of a lift.
type Contest { spot: Spot, lifts: Size, least: Int, best: Odds? = none }

// Whether a way that's sure to cost `penalty` parts more than `least` could still win. Ways that
// meet `least` all move the same boxes once each, so they have the same odds. Any other tie has to
// be searched, since it may have a milder worst case.
fn Contest.is_worth_trying(self, penalty: Int) -> Bool {
  best = @best else return true
  excess = best.total_lifts() * parts_per_lift - @least * best.orders()
  excess > 0 and excess >= penalty * best.orders()
}

// Tries the ways to set aside the boxes that are left. `penalty` adds up the chances that those
// already set aside have to be moved again.
fn Search.try_places(edit self, take bay: Bay, edit contest: Contest, penalty: Int) {
  proved require bay.is_due(contest.spot)

  // No sum of penalties overflows, since a list has at most 2^48 items.
  proved require 0 <= penalty <= ((1 << 48) - bay.boxes_above(contest.spot)) * parts_per_lift
  spec orders =
    ideal.orders_beginning((old bay).layout(), (old contest).spot.stack, (old contest).spot.tier)
  proved require if contest.best is some(best) { best.exact_orders() == orders }
  claim contest.spot == old contest.spot
  claim contest.best is some(best) and best.exact_orders() == orders

  spot = contest.spot
  if bay.boxes_above(spot) == 0 {
    _ = bay.hand_over(spot.stack)
    odds = @odds(bay).plus_lifts(contest.lifts)
    if contest.best is not some(best) or odds.is_better_than(best) { contest.best = odds }
    return
  }

  for place in promising_places(bay, spot) {
    if not contest.is_worth_trying(penalty + place.chance_of_move) { continue }
    proof ideal.shift_keeps_orders(bay.layout(), spot.stack, spot.tier, place.stack)
    var next = bay
    _ = next.shift(spot.stack, place.stack)
    @try_places(next, edit contest, penalty + place.chance_of_move)
  }
}

// The first of each kind of stack that can take the top box above `spot`.
fn distinct_places(bay: Bay, spot: Spot) -> List<Size> {
  proved require bay.is_due(spot) and bay.boxes_above(spot) > 0
  claim result.size > 0
  claim every to in result { to != spot.stack and bay.has_room_on(to) }

  var places = List<Size>()
  for to in bay.places_aside(spot) {
    if not places.any(other => are_alike(bay.stacks[other], bay.stacks[to])) { places.push(to) }
  }

  places
}

// A stack for the box that's being set aside, and the chance that it has to be moved from there.
type Place { stack: Size, chance_of_move: Int }

// Puts the likely best first. Among equal chances that's the tightest fit, which saves the other
// stacks for later batches.
fn promising_places(bay: Bay, spot: Spot) -> List<Place> {
  proved require bay.is_due(spot) and bay.boxes_above(spot) > 0
  claim result.size > 0
  claim every place in result { place.stack != spot.stack and bay.has_room_on(place.stack) }
  claim every place in result { 0 <= place.chance_of_move <= parts_per_lift }

  top = bay.at(Spot { ..spot, tier: spot.tier + bay.boxes_above(spot) })
  places = distinct_places(bay, spot).map(to => {
    Place { stack: to, chance_of_move: bound.chance_of_move(bay.stacks[to], top.batch) }
  })

  places.sorted_by(place => (place.chance_of_move, earliest_batch(bay.stacks[place.stack])))
}

fn earliest_batch(stack: Stack) -> Int { batches(stack).min() else Int.max_value() }
