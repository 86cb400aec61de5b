// Finds the odds under the best advice. The search alternates between chance, which sends any truck
// of the earliest batch, and choice, which sets aside the boxes above that truck's container. A
// choice is made before the next truck is drawn, so it can't depend on it.
import ./bay { Batch, Bay, Spot }
import ./odds { Odds }

// Remembers the bays that it has solved.
pub type Search { solved: Map<Shape, Odds> }

// All that a bay's odds depend on. The containers' names and the order of the stacks don't matter.
type Shape { height: Int, stacks: List<List<Batch>> }

fn Shape.of(bay: Bay) -> Shape {
  var stacks = bay.stacks.map(stack => stack.map(container => container.batch))
  stacks.sort()
  Shape { height: bay.height, stacks }
}

pub fn Search.new() -> Search { Search { solved: Map() } }

// The odds of emptying the bay, before the next truck is known.
pub fn Search.odds(edit self, bay: Bay) -> Odds {
  if bay.size() == 0 { return Odds.of_empty_bay() }
  shape = Shape.of(bay)
  if @solved.get(shape) is some(known) { return known }

  var odds = Odds.zero()
  for spot in bay.due() { odds.add(@dig(bay, spot)) }
  @solved[shape] = odds
  odds
}

// The odds of emptying the bay, now that a truck has come for the container at `spot`.
fn Search.dig(edit self, take bay: Bay, spot: Spot) -> Odds {
  proved require bay.is_due(spot)

  if bay.boxes_above(spot) == 0 {
    _ = bay.hand_over(spot.stack)
    return @odds(bay)
  }

  var best: Odds? = none
  for to in bay.places_aside(spot) {
    var next = bay
    next.shift(spot.stack, to)
    odds = @dig(next, spot).plus_one_lift()
    if best is not some(leader) or odds.is_better_than(leader) { best = odds }
  }

  best else panic("there's always a place to set a box aside")
}
