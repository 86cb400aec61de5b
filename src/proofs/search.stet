// Why the places that the search skips can't be better than those that it tries.
part of search

// The boxes that have been set aside on the way to this bay.
spec fn Contest.lifts_made(self, bay: Bay) -> Int {
  require bay.is_due(@spot)

  @lifts - bay.boxes_above(@spot)
}

spec fn Contest.best_lifts(self, if_none: Int) -> Int { @best?.exact_lifts() else if_none }

spec fn Contest.is_same_as(self, other: Contest) -> Bool {
  @spot == other.spot and @lifts == other.lifts and @least == other.least
}

// The contest has come to this bay, by moves whose chances add up to `penalty`.
spec fn Contest.has_reached(self, bay: Bay, penalty: Int) -> Bool {
  require bay.is_due(@spot)

  (@best is not some(best) or best.exact_orders() == orders_at(bay, @spot))
    and @least + penalty
      == @lifts_made(bay) * parts_per_lift
        + bound.digging_bound(bay.layout(), @spot.stack, @spot.tier)
}

// The place can take the top box above `spot`, and has the right chance for it.
spec fn is_priced(bay: Bay, spot: Spot, place: Place) -> Bool {
  require bay.is_due(spot)

  stack = bay.layout()[spot.stack]
  place.stack != spot.stack
    and bay.has_room_on(place.stack)
    and place.chance_of_move == bound.exact_chance(bay.layout()[place.stack], stack[stack.size - 1])
}

// No way that goes on by this place costs less than the contest's bound and its penalties.
proof fn penalty_is_sure(bay: Bay, contest: Contest, penalty: Int, place: Place) {
  spec spot = contest.spot

  require bay.is_due(spot), bay.boxes_above(spot) > 0
  require contest.has_reached(bay, penalty), is_priced(bay, spot, place)

  spec orders = orders_at(bay, spot)
  spec next = ideal.shifted(bay.layout(), spot.stack, place.stack)
  spec least = bound.digging_bound(next, spot.stack, spot.tier)
  spec made = contest.lifts_made(bay)
  claim ideal.orders_beginning(next, spot.stack, spot.tier) == orders
  claim contest.least + penalty + place.chance_of_move == (made + 1) * parts_per_lift + least
  claim (contest.least + penalty + place.chance_of_move) * orders
    <= (made * orders + fewest_via(bay, spot, place.stack)) * parts_per_lift

  ideal.shift_keeps_orders(bay.layout(), spot.stack, spot.tier, place.stack)
  bound.bound_after_shift(bay.layout(), spot.stack, spot.tier, place.stack)
  bound.bound_is_safe(bay.height, next, spot.stack, spot.tier)
  later = ideal.fewest_digging(bay.height, next, spot.stack, spot.tier)
  prove fewest_via(bay, spot, place.stack) == orders + later
}

// These can all take the top box above `spot`, and one of them is as good as any stack in the bay.
spec fn has_best_place(bay: Bay, spot: Spot, places: [Size]) -> Bool {
  require bay.is_due(spot), bay.boxes_above(spot) > 0

  (every to in places {
    to != spot.stack and bay.has_room_on(to) and fewest_at(bay, spot) <= fewest_via(bay, spot, to)
  }) and any to in places { fewest_at(bay, spot) == fewest_via(bay, spot, to) }
}

spec fn has_alike(bay: Bay, places: [Size], to: Int) -> Bool {
  any other in places { bay.layout().get(other) == bay.layout().get(to) }
}

proof fn one_of_each_is_enough(bay: Bay, spot: Spot, places: [Size]) {
  require bay.is_due(spot), bay.boxes_above(spot) > 0, places.size > 0
  require every to in places { to != spot.stack and bay.has_room_on(to) }
  require every to in 0..bay.stacks.size {
    if to != spot.stack and bay.has_room_on(to) { has_alike(bay, places, to) }
  }

  claim has_best_place(bay, spot, places)

  layout = bay.layout()
  ideal.digging_takes_best_place(bay.height, layout, spot.stack, spot.tier)
  prove ideal.can_take(bay.height, layout, spot.stack, places[0])
  prove every to in 0..layout.size {
    if ideal.can_take(bay.height, layout, spot.stack, to) {
      any other in places { fewest_via(bay, spot, other) == fewest_via(bay, spot, to) }
    }
  } by {
    prove every other in places {
      if layout[other] == layout[to] { fewest_via(bay, spot, other) == fewest_via(bay, spot, to) }
    } by {
      ideal.alike_places(bay.height, layout, spot.stack, spot.tier, to, other)
    }
  }
}
