// The proof that no plan beats the bounds. Moving a box never lowers a bound by more than the lift
// that it costs, and on average, neither does learning which truck is next.
part of bound

pub proof fn bound_is_safe(height: Int, layout: [[Batch]], from: Int, tier: Int) {
  require ideal.has_box_at(layout, from, tier)
  decreases (ideal.box_count(layout), 0, layout[from].size)

  spec orders = ideal.orders_beginning(layout, from, tier)
  spec least = digging_bound(layout, from, tier)
  claim ideal.fewest_digging(height, layout, from, tier) * parts_per_lift >= least * orders

  if tier == layout[from].size - 1 {
    layout_bound_is_safe(height, ideal.lifted(layout, from))
  } else {
    ideal.digging_takes_best_place(height, layout, from, tier)
    prove every to in 0..layout.size {
      if ideal.can_take(height, layout, from, to) {
        ideal.fewest_via(height, layout, from, tier, to) * parts_per_lift >= least * orders
      }
    } by {
      ideal.shift_keeps_orders(layout, from, tier, to)
      bound_after_shift(layout, from, tier, to)
      bound_is_safe(height, ideal.shifted(layout, from, to), from, tier)
    }

    // This covers a crane that's stuck.
    prove least <= ideal.box_count(layout) * parts_per_lift
  }
}

// A moved box has had its sure lift, and may need another.
pub proof fn bound_after_shift(layout: [[Batch]], from: Int, tier: Int, to: Int) {
  require ideal.is_buried(layout, from, tier), 0 <= to < layout.size, to != from
  claim digging_bound(ideal.shifted(layout, from, to), from, tier)
    == digging_bound(layout, from, tier)
      - parts_per_lift
      + exact_chance(layout[to], layout[from][layout[from].size - 1])

  prove ideal.shifted(layout, from, to)[from][..tier] == layout[from][..tier]
}

// What the bound gains when a truck comes for this tier, which may be less than nothing.
spec fn gain(stack: [Batch], tier: Int) -> Int {
  require 0 <= tier < stack.size

  (stack.size - 1 - tier) * parts_per_lift + stack_bound(stack[..tier]) - stack_bound(stack)
}

// The gains of the containers of this batch, among the first `tiers`.
spec fn gains(stack: [Batch], batch: Batch, tiers: Int) -> Int {
  require tiers <= stack.size

  if tiers <= 0 { return 0 }
  gains(stack, batch, tiers - 1)
    + if stack[tiers - 1] == batch { gain(stack, tiers - 1) } else { 0 }
}

proof fn gains_under_top(stack: [Batch], batch: Batch, tiers: Int) {
  require 0 <= tiers < stack.size

  spec under = stack[..stack.size - 1]
  claim gains(stack, batch, tiers)
    == gains(under, batch, tiers) + stack[..tiers].count_of(batch) * (
      parts_per_lift - exact_chance(under, stack[stack.size - 1])
    )

  if tiers > 0 { gains_under_top(stack, batch, tiers - 1) }
}

proof fn gains_cover_losses(stack: [Batch], batch: Batch) {
  claim gains(stack, batch, stack.size) >= 0 or any other in stack { other < batch }

  if stack.size > 0 {
    gains_cover_losses(stack[..stack.size - 1], batch)
    gains_under_top(stack, batch, stack.size - 1)
  }
}

proof fn safe_in_stack(height: Int, layout: [[Batch]], from: Int, tiers: Int) {
  require 0 <= from < layout.size, 0 <= tiers <= layout[from].size, ideal.box_count(layout) > 0
  decreases (ideal.box_count(layout), 1, tiers)
  claim ideal.fewest_in_stack(height, layout, from, tiers) * parts_per_lift
    >= layout_bound(layout) * ideal.orders_in_stack(layout, from, tiers)
      + ideal.share_in(layout) * gains(layout[from], ideal.earliest_in(layout), tiers)

  if tiers > 0 {
    tier = tiers - 1
    safe_in_stack(height, layout, from, tier)
    ideal.due_has_share(layout, from, tier, ideal.earliest_in(layout), ideal.share_in(layout))
    bound_is_safe(height, layout, from, tier)
    prove digging_bound(layout, from, tier) == layout_bound(layout) + gain(layout[from], tier)
  }
}

proof fn safe_in_stacks(height: Int, layout: [[Batch]], stacks: Int) {
  require 0 <= stacks <= layout.size, ideal.box_count(layout) > 0
  decreases (ideal.box_count(layout), 2, stacks)
  claim ideal.fewest_in_stacks(height, layout, stacks) * parts_per_lift
    >= layout_bound(layout) * ideal.orders_in_stacks(layout, stacks)

  if stacks > 0 {
    from = stacks - 1
    safe_in_stacks(height, layout, from)
    safe_in_stack(height, layout, from, layout[from].size)
    gains_cover_losses(layout[from], ideal.earliest_in(layout))
    prove ideal.share_in(layout) * gains(layout[from], ideal.earliest_in(layout), layout[from].size)
      >= 0
  }
}

proof fn layout_bound_is_safe(height: Int, layout: [[Batch]]) {
  decreases (ideal.box_count(layout), 3, 0)
  claim ideal.fewest_lifts(height, layout) * parts_per_lift
    >= layout_bound(layout) * ideal.pickup_orders(layout)

  ideal.orders_add_up(layout)
  if ideal.box_count(layout) > 0 {
    safe_in_stacks(height, layout, layout.size)
  } else {
    ideal.no_boxes_no_lifts(height, layout)
  }
}

// No stack that can take a box from stack `from` gives this batch a lower chance of a move.
spec fn is_least_chance(
  height: Int,
  layout: [[Batch]],
  from: Int,
  batch: Batch,
  chance: Int,
) -> Bool {
  every to in 0..layout.size {
    if ideal.can_take(height, layout, from, to) { chance <= exact_chance(layout[to], batch) }
  }
}

proof fn chance_grows(under: [Batch], added: Batch, batch: Batch) {
  claim exact_chance(under + [added], batch) >= exact_chance(under, batch)
}

// `chances` has one for each box above the tier, from the ground up.
proof fn second_moves_are_safe(
  height: Int,
  layout: [[Batch]],
  from: Int,
  tier: Int,
  chances: [Int],
) {
  require ideal.has_box_at(layout, from, tier), chances.size == layout[from].size - 1 - tier
  require ideal.can_dig(height, layout, tier)
  require every at, chance in chances {
    is_least_chance(height, layout, from, layout[from][tier + 1 + at], chance)
  }

  decreases chances.size

  spec orders = ideal.orders_beginning(layout, from, tier)
  spec least = digging_bound(layout, from, tier) + chances.sum()
  claim least * orders <= ideal.fewest_digging(height, layout, from, tier) * parts_per_lift

  if chances.size == 0 {
    bound_is_safe(height, layout, from, tier)
  } else {
    ideal.digging_takes_best_place(height, layout, from, tier)
    prove any to in 0..layout.size { to != from and layout[to].size < height }
    prove every to in 0..layout.size {
      if ideal.can_take(height, layout, from, to) {
        least * orders <= ideal.fewest_via(height, layout, from, tier, to) * parts_per_lift
      }
    } by {
      next = ideal.shifted(layout, from, to)
      rest = chances[..chances.size - 1]
      top = layout[from][layout[from].size - 1]
      ideal.shift_keeps_orders(layout, from, tier, to)
      bound_after_shift(layout, from, tier, to)
      prove every at, chance in rest {
        is_least_chance(height, next, from, next[from][tier + 1 + at], chance)
      } by {
        chance_grows(layout[to], top, layout[from][tier + 1 + at])
      }

      second_moves_are_safe(height, next, from, tier, rest)
      later = digging_bound(next, from, tier) + rest.sum()
      prove least * orders <= later * orders + parts_per_lift * orders
    }
  }
}

// No plan of idle moves beats `lifts`, if one lift fewer would be below the bound.
pub proof fn moving_bound_is_safe(
  height: Int,
  layout: [[Batch]],
  arrival: Batch?,
  moves: Int,
  least: Int,
  lifts: Int,
) {
  require moves >= 0, least <= moving_bound(layout, moves)
  require (lifts - 1) * parts_per_lift < least * ideal.orders_with(layout, arrival)
  decreases moves
  claim ideal.no_plan_beats(height, layout, arrival, moves, lifts)

  if arrival is some(batch) {
    prove every to in 0..layout.size {
      ideal.fewest_lifts(height, ideal.received(layout, to, batch)) >= lifts
    } by {
      filled = ideal.received(layout, to, batch)
      ideal.orders_with_arrival(layout, to, batch)
      prove layout_bound(filled) >= layout_bound(layout)
      lower_bound_is_safe(height, filled, least)
    }
  } else {
    lower_bound_is_safe(height, layout, least)
  }

  if moves > 0 {
    prove every from in 0..layout.size {
      every to in 0..layout.size {
        if ideal.can_shift(height, layout, from, to) {
          ideal.no_plan_beats(height, ideal.shifted(layout, from, to), arrival, moves - 1, lifts)
        }
      }
    } by {
      next = ideal.shifted(layout, from, to)
      ideal.moves_keep_orders(layout, arrival, from, to)
      prove layout_bound(ideal.lifted(layout, from)) >= layout_bound(layout) - parts_per_lift
      prove layout_bound(next) >= layout_bound(ideal.lifted(layout, from))
      moving_bound_is_safe(height, next, arrival, moves - 1, least, lifts)
    }
  }
}

pub proof fn lower_bound_is_safe(height: Int, layout: [[Batch]], least: Int) {
  require least <= moving_bound(layout, 0)
  claim ideal.fewest_lifts(height, layout) * parts_per_lift >= least * ideal.pickup_orders(layout)

  layout_bound_is_safe(height, layout)
}
