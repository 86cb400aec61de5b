// Lemmas on what idle moves can do to a layout.
part of ideal

pub proof fn moves_keep_orders(layout: [[Batch]], arrival: Batch?, from: Int, to: Int) {
  require has_box_at(layout, from, 0), 0 <= to < layout.size, to != from
  claim orders_with(shifted(layout, from, to), arrival) == orders_with(layout, arrival)

  if arrival is some(batch) {
    same_batches_same_orders(shifted(layout, from, to) + [[batch]], layout + [[batch]])
  } else {
    same_batches_same_orders(shifted(layout, from, to), layout)
  }
}

pub proof fn orders_with_arrival(layout: [[Batch]], to: Int, batch: Batch) {
  require 0 <= to < layout.size
  claim pickup_orders(received(layout, to, batch)) == orders_with(layout, batch)

  same_batches_same_orders(received(layout, to, batch), layout + [[batch]])
}

// It's no easier to beat a lower number of lifts, or to do it with fewer moves.
pub proof fn still_unbeaten(
  height: Int,
  layout: [[Batch]],
  arrival: Batch?,
  moves: Int,
  lifts: Int,
  fewer_moves: Int,
  fewer_lifts: Int,
) {
  about no_plan_beats(height, layout, arrival, moves, lifts),
    no_plan_beats(height, layout, arrival, fewer_moves, fewer_lifts)

  require no_plan_beats(height, layout, arrival, moves, lifts)
  require fewer_moves <= moves, fewer_lifts <= lifts
  decreases max(moves, 0)

  claim no_plan_beats(height, layout, arrival, fewer_moves, fewer_lifts)

  if fewer_moves > 0 {
    prove every from in 0..layout.size {
      every to in 0..layout.size {
        if can_shift(height, layout, from, to) {
          no_plan_beats(height, shifted(layout, from, to), arrival, fewer_moves - 1, fewer_lifts)
        }
      }
    } by {
      still_unbeaten(
        height,
        shifted(layout, from, to),
        arrival,
        moves - 1,
        lifts,
        fewer_moves - 1,
        fewer_lifts,
      )
    }
  }
}

pub proof fn interchange_is_mutual(a: [[Batch]], b: [[Batch]]) {
  require are_interchangeable(a, b)
  claim are_interchangeable(b, a)

  equivalence_is_mutual(a, b)
}

// The stack of `b` that stands for stack `at` of `a`.
spec fn match_of(a: [[Batch]], b: [[Batch]], at: Int) -> Int {
  require are_interchangeable(a, b), 0 <= at < a.size
  claim 0 <= result < b.size and b[result] == a[at]

  proof has_same_stack(a, b, at)

  b.find(a[at]) else 0
}

pub proof fn same_shift(
  a: [[Batch]],
  b: [[Batch]],
  from_a: Int,
  from_b: Int,
  to_a: Int,
  to_b: Int,
) {
  require are_interchangeable(a, b), are_same_dig(a, b, from_a, from_b, 0)
  require 0 <= to_a < a.size, 0 <= to_b < b.size, to_a != from_a, to_b != from_b, a[to_a] == b[to_b]
  claim are_interchangeable(shifted(a, from_a, to_a), shifted(b, from_b, to_b))

  shifts_keep_equivalence(a, b, from_a, from_b, to_a, to_b)
}

pub proof fn same_arrival(
  height: Int,
  a: [[Batch]],
  b: [[Batch]],
  to_a: Int,
  to_b: Int,
  batch: Batch,
) {
  require are_interchangeable(a, b), 0 <= to_a < a.size, 0 <= to_b < b.size, a[to_a] == b[to_b]

  spec with_a = received(a, to_a, batch)
  spec with_b = received(b, to_b, batch)
  claim fewest_lifts(height, with_a) == fewest_lifts(height, with_b)
  claim pickup_orders(with_a) == pickup_orders(with_b)

  equivalent_lifts(height, with_a, with_b)
  equivalent_orders(with_a, with_b)
}

// Any plan for `a` can be copied in `b`.
pub proof fn same_plans(
  height: Int,
  a: [[Batch]],
  b: [[Batch]],
  arrival: Batch?,
  moves: Int,
  lifts: Int,
) {
  require are_interchangeable(a, b), no_plan_beats(height, b, arrival, moves, lifts)
  decreases max(moves, 0)
  claim no_plan_beats(height, a, arrival, moves, lifts)

  if arrival is some(batch) {
    prove every to in 0..a.size {
      if a[to].size < height { fewest_lifts(height, received(a, to, batch)) >= lifts }
    } by {
      same_arrival(height, a, b, to, match_of(a, b, to), batch)
    }
  } else {
    equivalent_lifts(height, a, b)
  }

  if moves > 0 {
    prove every from in 0..a.size {
      every to in 0..a.size {
        if can_shift(height, a, from, to) {
          no_plan_beats(height, shifted(a, from, to), arrival, moves - 1, lifts)
        }
      }
    } by {
      from_b = match_of(a, b, from)
      to_b = twin(a, b, from, from_b, to)
      same_shift(a, b, from, from_b, to, to_b)
      same_plans(height, shifted(a, from, to), shifted(b, from_b, to_b), arrival, moves - 1, lifts)
    }
  }
}
