// Finds the odds under the best advice. The search alternates between chance, which sends any truck
// of the earliest batch, and choice, which sets aside the boxes above that truck's container. A
// choice is made before the next truck is drawn, so it can't depend on it.
import ./bay { Batch, Bay, Spot, Stack, are_alike, batches }
import ./bound { parts_per_lift }
import ./ideal
import ./narrowing
import ./odds { Odds }

part proofs/search

// Remembers the bays that it has solved.
pub type Search { solved: Map<Shape, Odds> }
  claim every shape, odds in @solved { ideal_odds(odds, shape.height, shape.stacks) }

// The odds are out of just as many orders as the trucks can come in, and their lifts add up to the
// fewest that any plan takes.
pub spec fn ideal_odds(odds: Odds, height: Int, layout: [[Batch]]) -> Bool {
  odds.exact_orders() == ideal.pickup_orders(layout)
    and odds.exact_lifts() == ideal.fewest_lifts(height, layout)
}

// The terms of `ideal`, for the container at a spot.
pub spec fn orders_at(bay: Bay, spot: Spot) -> Int {
  require bay.is_due(spot)

  ideal.orders_beginning(bay.layout(), spot.stack, spot.tier)
}

pub spec fn fewest_at(bay: Bay, spot: Spot) -> Int {
  require bay.is_due(spot)

  ideal.fewest_digging(bay.height, bay.layout(), spot.stack, spot.tier)
}

spec fn fewest_via(bay: Bay, spot: Spot, to: Int) -> Int {
  require bay.is_due(spot), bay.boxes_above(spot) > 0, to != spot.stack, bay.has_room_on(to)

  ideal.fewest_via(bay.height, bay.layout(), spot.stack, spot.tier, to)
}

// All that a bay's odds depend on. The containers' names and the order of the stacks don't matter.
pub type Shape { pub readonly height: Int, pub readonly stacks: List<List<Batch>> }

pub fn Shape.of(bay: Bay) -> Shape {
  claim result.height == bay.height and ideal.are_equivalent(result.stacks, bay.layout())
  claim result.stacks.size == bay.stacks.size

  var stacks = bay.stacks.map(batches)
  prove stacks == bay.layout()
  stacks.sort()
  proof ideal.reordering_is_equivalent(stacks, bay.layout())
  Shape { height: bay.height, stacks }
}

pub fn Search.new() -> Search { Search { solved: Map() } }

// The odds of emptying the bay, before the next truck is known.
pub fn Search.odds(edit self, bay: Bay) -> Odds {
  claim ideal_odds(result, bay.height, bay.layout())

  spec layout = bay.layout()
  proof ideal.orders_add_up(layout)
  proof ideal.no_boxes_no_lifts(bay.height, layout)
  size = bay.size()
  if size == 0 { return Odds.of_empty_bay() }
  if bay.stacks.count(stack => stack.is_empty()) > size {
    (narrower, _) = narrowing.without_spare_stacks(bay, arrivals: 0)

    // The spare stacks change neither the orders nor the fewest lifts.
    proof ideal.equivalent_orders(narrower.layout(), layout)
    proof ideal.equivalent_lifts(bay.height, narrower.layout(), layout)
    return @odds(narrower)
  }

  shape = Shape.of(bay)
  proof ideal.equivalent_orders(shape.stacks, layout)
  proof ideal.equivalent_lifts(bay.height, shape.stacks, layout)
  if @solved.get(shape) is some(known) { return known }

  var odds = Odds.zero()
  for from, stack in bay.stacks {
    invariant odds.exact_orders() == ideal.orders_in_stacks(layout, from)
    invariant odds.exact_lifts() == ideal.fewest_in_stacks(bay.height, layout, from)

    for tier in 0..stack.size {
      invariant odds.exact_orders()
        == ideal.orders_in_stacks(layout, from) + ideal.orders_in_stack(layout, from, tier)
      invariant odds.exact_lifts()
        == ideal.fewest_in_stacks(bay.height, layout, from)
          + ideal.fewest_in_stack(bay.height, layout, from, tier)

      spot = Spot { stack: from, tier }
      if bay.is_due(spot) { odds.add(@dig(bay, spot)) }
    }
  }

  @solved[shape] = odds
  odds
}

// The same odds, or none if all the bay's `orders` together take more than `most` lifts. Finding
// that out is usually much quicker than finding the odds. It begins with a bound for each truck
// that can come next, and replaces one at a time with the exact number, until the total is too
// high.
pub fn Search.odds_within(edit self, bay: Bay, orders: Int, most: Int) -> Odds? {
  spec layout = bay.layout()
  proved require orders == ideal.pickup_orders(layout)
  claim (result is none) == (ideal.fewest_lifts(bay.height, layout) > most)
  claim if result is some(odds) { ideal_odds(odds, bay.height, layout) }

  due = bay.due()
  prove every spot in due { orders_at(bay, spot) == orders / due.size } by {
    ideal.due_has_share(
      layout,
      spot.stack,
      spot.tier,
      ideal.earliest_in(layout),
      ideal.share_in(layout),
    )
    prove orders == ideal.share_in(layout) * due.size
  }

  bounds = due.map(spot => bound.least_with_second_moves(bay, spot) * (orders / due.size))
  spec exact = due.map(spot => ideal.fewest_if_due(bay.height, layout, spot.stack, spot.tier))
  prove every at in 0..due.size { bounds[at] <= exact[at] * parts_per_lift }
  var least = bounds.sum()
  for at, spot in due {
    invariant least == exact[..at].sum() * parts_per_lift + bounds[at..].sum()

    prove bounds[at..].sum() <= exact[at..].sum() * parts_per_lift
    if least > most * parts_per_lift { return none }
    least += @dig(bay, spot).total_lifts() * parts_per_lift - bounds[at]
  }

  odds = @odds(bay)
  if odds.total_lifts() > most { none } else { odds }
}

// The best stack for the top box above `spot`, now that a truck has come for the container there.
pub fn Search.best_place(edit self, bay: Bay, spot: Spot) -> Size {
  proved require bay.is_due(spot) and bay.boxes_above(spot) > 0
  claim result != spot.stack and bay.has_room_on(result)
  claim fewest_via(bay, spot, result) == fewest_at(bay, spot)

  places = distinct_places(bay, spot)
  var best = places[0], best_odds = @dig_via(bay, spot, best)
  for at, to in places[1..] {
    invariant places.has(best) and best_odds.exact_lifts() == fewest_via(bay, spot, best)
    invariant every tried in places[..at + 1] {
      best_odds.exact_lifts() <= fewest_via(bay, spot, tried)
    }

    odds = @dig_via(bay, spot, to)
    if odds.is_better_than(best_odds) {
      best = to
      best_odds = odds
    }
  }

  best
}

// The odds of emptying the bay, now that a truck has come for the container at `spot`.
fn Search.dig(edit self, take bay: Bay, spot: Spot) -> Odds {
  proved require bay.is_due(spot)
  claim result.exact_orders() == orders_at(old bay, spot)
  claim result.exact_lifts() == fewest_at(old bay, spot)

  var contest = Contest { spot, lifts: bay.boxes_above(spot), least: bound.least_lifts(bay, spot) }
  @try_places(edit bay, edit contest, 0)
  contest.best else panic("there's always a place to set a box aside")
}

// The same, if the top box goes to stack `to`.
fn Search.dig_via(edit self, take bay: Bay, spot: Spot, to: Size) -> Odds {
  proved require bay.is_due(spot) and bay.boxes_above(spot) > 0
  proved require to != spot.stack and bay.has_room_on(to)
  claim result.exact_lifts() == fewest_via(old bay, spot, to)

  proof ideal.shift_keeps_orders(bay.layout(), spot.stack, spot.tier, to)
  _ = bay.shift(spot.stack, to)
  @dig(bay, spot).plus_lifts(1)
}

// The ways to dig out one container. They all take the same `lifts` now, and differ in what comes
// later. `least` is a lower bound on them all, in parts of a lift.
type Contest { spot: Spot, lifts: Size, least: Int, best: Odds? = none }

// Whether a way that's sure to cost `penalty` parts more than `least` could still win. Ways that
// meet `least` all move the same boxes once each, so they have the same odds. Any other tie has to
// be searched, since it may have a milder worst case.
fn Contest.is_worth_trying(self, penalty: Int) -> Bool {
  // A way is only skipped if the best so far is as good as it could be.
  claim if not result and penalty >= 0 {
    @best is some(found)
      and found.exact_lifts() * parts_per_lift <= (@least + penalty) * found.exact_orders()
  }

  best = @best else return true
  excess = best.total_lifts() * parts_per_lift - @least * best.orders()
  excess > 0 and excess >= penalty * best.orders()
}

// Tries the ways to set aside the boxes that are left. `penalty` adds up the chances that those
// already set aside have to be moved again. Each lift is undone afterward, which is much quicker
// than copying the bay for it.
fn Search.try_places(edit self, edit bay: Bay, edit contest: Contest, penalty: Int) {
  proved require bay.is_due(contest.spot)

  // No sum of penalties overflows, since a list has at most 2^48 items.
  proved require 0 <= penalty <= ((1 << 48) - bay.boxes_above(contest.spot)) * parts_per_lift
  proved require contest.has_reached(bay, penalty)
  claim contest.is_same_as(old contest) and bay == old bay

  // The best of these ways becomes the contest's best, unless that was already as good.
  spec orders = orders_at(old bay, (old contest).spot)
  spec fewest = (old contest).lifts_made(old bay) * orders + fewest_at(old bay, (old contest).spot)
  claim contest.best is some(best) and best.exact_orders() == orders
  claim contest.best_lifts(fewest) == min((old contest).best_lifts(fewest), fewest)

  spot = contest.spot
  if bay.boxes_above(spot) == 0 {
    prove bay.layout()[spot.stack].without(spot.tier) == bay.layout()[spot.stack][..spot.tier]
    called = bay.hand_over(spot.stack)
    odds = @odds(bay).plus_lifts(contest.lifts)
    bay.receive(called, spot.stack)
    if contest.best is not some(best) or odds.is_better_than(best) { contest.best = odds }
    return
  }

  places = promising_places(bay, spot)
  for at, place in places {
    invariant contest.is_same_as(old contest) and bay == old bay
    invariant if contest.best is some(best) {
      best.exact_orders() == orders
    } else {
      at == 0 and (old contest).best is none
    }

    invariant if (old contest).best is some(first) {
      contest.best_lifts(fewest) <= first.exact_lifts()
    }

    invariant contest.best_lifts(fewest) >= min((old contest).best_lifts(fewest), fewest)
    invariant every tried in places[..at] {
      if fewest_via(bay, spot, tried.stack) == fewest_at(bay, spot) {
        contest.best_lifts(fewest) <= fewest
      }
    }

    proof penalty_is_sure(bay, contest, penalty, place)
    if not contest.is_worth_trying(penalty + place.chance_of_move) { continue }
    _ = bay.shift(spot.stack, place.stack)
    @try_places(edit bay, edit contest, penalty + place.chance_of_move)
    _ = bay.shift(place.stack, spot.stack)
  }
}

// The first of each kind of stack that can take the top box above `spot`.
fn distinct_places(bay: Bay, spot: Spot) -> List<Size> {
  proved require bay.is_due(spot) and bay.boxes_above(spot) > 0
  claim result.size > 0
  claim every to in result { to != spot.stack and bay.has_room_on(to) }

  claim has_best_place(bay, spot, result)

  var places = List<Size>()
  open = bay.places_aside(spot)
  for at, to in open {
    invariant every seen in open[..at] { has_alike(bay, places, seen) }

    if not places.any(other => are_alike(bay.stacks[other], bay.stacks[to])) { places.push(to) }
  }

  proof one_of_each_is_enough(bay, spot, places)
  places
}

// A stack for the box that's being set aside, and the chance that it has to be moved from there.
type Place { stack: Size, chance_of_move: Int }

// Puts the likely best first. Among equal chances that's the tightest fit, which saves the other
// stacks for later batches.
fn promising_places(bay: Bay, spot: Spot) -> List<Place> {
  proved require bay.is_due(spot) and bay.boxes_above(spot) > 0
  claim result.size > 0
  claim every place in result { place.stack != spot.stack and bay.has_room_on(place.stack) }
  claim every place in result { is_priced(bay, spot, place) }
  claim has_best_place(bay, spot, result.map(place => place.stack))

  top = bay.at(Spot { ..spot, tier: spot.tier + bay.boxes_above(spot) })
  places = distinct_places(bay, spot).map(to => {
    Place { stack: to, chance_of_move: bound.chance_of_move(bay.stacks[to], top.batch) }
  })

  places.sorted_by(place => (place.chance_of_move, earliest_batch(bay.stacks[place.stack])))
}

fn earliest_batch(stack: Stack) -> Int { batches(stack).min() else Int.max_value() }
