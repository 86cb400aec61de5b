// A bay of containers, and the three things that its crane can do: shift a box between stacks, hand
// one over to a truck, and receive a new one. Stacks and tiers count from 0 here.
import ./ideal

pub const max_containers = 11  // The spec's ten, and one arrival.

// Lower batches leave first.
pub type Batch = Int where it >= 1
pub type Height = Int where it >= 1

pub data Container { name: Text, batch: Batch }

// The container on the ground comes first.
pub type Stack = List<Container>

pub fn batches(stack: Stack) -> List<Batch> { stack.map(container => container.batch) }

// Stacks that are alike are equally good places for a box.
pub fn are_alike(a: Stack, b: Stack) -> Bool {
  claim result == (a.map(container => container.batch) == b.map(container => container.batch))

  batches(a) == batches(b)
}

pub data Spot { stack: Size, tier: Size }

pub type Bay { pub readonly height: Height, pub readonly stacks: List<Stack> }
  // No stack exceeds the height limit.
  claim every stack in @stacks { stack.size <= @height }
  // Every container can be dug out, whenever its truck comes.
  claim every stack in @stacks {
    every tier in 0..stack.size { exact_slack(@height, @stacks, stack[tier].batch, tier) >= 0 }
  }

// Why some stacks don't make a bay.
pub type Flaw = too_tall(stack: Size) | trapped(Container)

pub fn Bay.new(height: Height, stacks: [Stack]) -> Bay {
  claim succeeds == every stack in stacks {
    stack.size <= height
      and every tier in 0..stack.size { exact_slack(height, stacks, stack[tier].batch, tier) >= 0 }
  }

  claim if succeeds { result.height == height and result.stacks == stacks }

  // A refusal names a stack or a container that's really at fault.
  claim if fails Flaw.too_tall(at) { at < stacks.size and stacks[at].size > height }
  claim if fails Flaw.trapped(named) {
    any stack in stacks {
      any tier in 0..stack.size {
        stack[tier] == named and exact_slack(height, stacks, named.batch, tier) < 0
      }
    }
  }

  if stacks.find_where(stack => stack.size > height) is some(at) { fail Flaw.too_tall(at) }
  for stack in stacks {
    for tier, container in stack {
      if slack(height, stacks, container.batch, tier) < 0 { fail Flaw.trapped(container) }
    }
  }

  Bay { height, stacks }
}

// To dig a container out is to empty every slot above it, so the bay needs that many free slots.
// This is how many there are to spare if its truck is the first of its batch, which is the worst
// case. It doesn't depend on how the crane works, since a box that's set down always has enough.
fn slack(height: Height, stacks: [Stack], batch: Batch, tier: Size) -> i128 {
  claim result == exact_slack(height, stacks, batch, tier)

  free_now = stacks.sum(stack => i128(height) - stack.size)
  freed_earlier = stacks.sum(stack => stack.count(other => other.batch < batch))
  free_now + freed_earlier - (i128(height) - 1 - tier)
}

spec fn exact_slack(height: Int, stacks: [Stack], batch: Int, tier: Int) -> Int {
  free_slots(height, stacks) + leaving_before(stacks, batch) - (height - 1 - tier)
}

spec fn free_slots(height: Int, stacks: [Stack]) -> Int { stacks.sum(stack => height - stack.size) }

spec fn leaving_before(stacks: [Stack], batch: Int) -> Int {
  stacks.sum(stack => stack.count(other => other.batch < batch))
}

// One empty stack has room for all the boxes above any container, and a slot for an arrival too.
pub proof fn empty_stack_leaves_slack(height: Int, stacks: [Stack]) {
  require every stack in stacks { stack.size <= height }
  claim if stacks.has([]) {
    every batch: Batch {
      every tier in 0..height { exact_slack(height, stacks, batch, tier) > 0 }
    }
  }
}

pub proof fn has_room_to_dig(bay: Bay, spot: Spot) {
  require bay.is_due(spot)
  claim ideal.can_dig(bay.height, bay.layout(), spot.tier)

  prove leaving_before(bay.stacks, bay.at(spot).batch) == 0
}

pub spec fn Bay.layout(self) -> [[Batch]] { ideal.layout_of(@stacks) }

// The number of containers.
pub fn Bay.size(self) -> Int {
  claim result == ideal.box_count(@layout())

  @stacks.sum(stack => stack.size)
}

pub fn Bay.has_room_on(self, stack: Int) -> Bool {
  0 <= stack < @stacks.size and @stacks[stack].size < @height
}

pub fn Bay.has_box_on(self, stack: Int) -> Bool {
  0 <= stack < @stacks.size and @stacks[stack].size > 0
}

// The containers that the next truck may come for, which are those of the earliest batch.
pub fn Bay.due(self) -> List<Spot> {
  claim every spot in result { @is_due(spot) }
  claim every spot: Spot {
    if @is_due(spot) { result.has(spot) }
  }

  // Each is there once, so what's added up over them is added up over all the orders.
  spec layout = @layout()
  claim result.sum(spot => ideal.fewest_if_due(@height, layout, spot.stack, spot.tier))
    == ideal.fewest_lifts(@height, layout)
  claim result.size == layout.sum(stack => stack.count_of(ideal.earliest_in(layout)))

  var spots = List<Spot>()
  for at, stack in @stacks {
    invariant spots.sum(spot => ideal.fewest_if_due(@height, layout, spot.stack, spot.tier))
      == ideal.fewest_in_stacks(@height, layout, at)
    invariant spots.size == layout[..at].sum(each => each.count_of(ideal.earliest_in(layout)))

    spec before = spots.size
    for tier in 0..stack.size {
      invariant spots.sum(spot => ideal.fewest_if_due(@height, layout, spot.stack, spot.tier))
        == ideal.fewest_in_stacks(@height, layout, at)
          + ideal.fewest_in_stack(@height, layout, at, tier)
      invariant spots.size == before + layout[at][..tier].count_of(ideal.earliest_in(layout))
      invariant every seen: Spot {
        if (seen.stack, seen.tier) < (at, tier) and @is_due(seen) { spots.has(seen) }
      }

      spot = Spot { stack: at, tier }
      proof ideal.due_has_share(layout, at, tier, ideal.earliest_in(layout), ideal.share_in(layout))
      if @is_due(spot) { spots.push(spot) }
    }
  }

  spots
}

pub fn Bay.is_due(self, spot: Spot) -> Bool {
  claim result == ideal.is_due(@layout(), spot.stack, spot.tier)

  spot.stack < @stacks.size
    and spot.tier < @stacks[spot.stack].size
    and @stacks.all(stack => stack.all(other => other.batch >= @at(spot).batch))
}

pub fn Bay.at(self, spot: Spot) -> read Container { @stacks[spot.stack][spot.tier] }

pub fn Bay.boxes_above(self, spot: Spot) -> Int {
  require spot.stack < @stacks.size

  @stacks[spot.stack].size - 1 - spot.tier
}

// The stacks that can take the box from the top of the spot's stack.
pub fn Bay.places_aside(self, spot: Spot) -> List<Size> {
  proved require @is_due(spot) and @boxes_above(spot) > 0

  // The crane is never stuck.
  claim result.size > 0
  claim every to in result { to != spot.stack and @has_room_on(to) }
  claim every to in 0..@stacks.size {
    if to != spot.stack and @has_room_on(to) { result.has(to) }
  }

  // The spot's slack counts more free slots than its own stack has, so another stack has one.
  prove leaving_before(@stacks, @at(spot).batch) == 0
  prove any to in 0..@stacks.size { to != spot.stack and @has_room_on(to) }

  var places = List<Size>()
  for to in 0..@stacks.size {
    if to != spot.stack and @has_room_on(to) { places.push(to) }
  }

  places
}

// The container that an arrival would trap by using up a free slot, on whichever stack it's put.
// One that leaves before the container gives the slot back in time.
pub fn Bay.trapped_by(self, arrival: Batch) -> Container? {
  claim (result is none) == @can_spare_slot(arrival)
  claim if result is some(named) {
    named.batch <= arrival and any stack in @stacks {
      any tier in 0..stack.size {
        stack[tier] == named and exact_slack(@height, @stacks, named.batch, tier) == 0
      }
    }
  }

  for stack in @stacks {
    for tier, container in stack {
      if container.batch <= arrival and slack(@height, @stacks, container.batch, tier) == 0 {
        return container
      }
    }
  }

  none
}

pub spec fn Bay.can_spare_slot(self, arrival: Batch) -> Bool {
  has_spare_slot(@height, @stacks, arrival)
}

spec fn has_spare_slot(height: Int, stacks: [Stack], arrival: Batch) -> Bool {
  every stack in stacks {
    every tier in 0..stack.size {
      stack[tier].batch > arrival or exact_slack(height, stacks, stack[tier].batch, tier) > 0
    }
  }
}

// How many times the container appears in the stacks.
pub spec fn copies(stacks: [Stack], container: Container) -> Int {
  stacks.sum(stack => stack.count(each => each == container))
}

// Moves the top container of one stack onto another. This is an extra lift.
pub fn Bay.shift(edit self, from: Size, to: Size) -> Container {
  proved require from != to and @has_box_on(from) and @has_room_on(to)
  claim @height == old @height and @stacks.size == old @stacks.size
  claim (old @stacks)[from] == @stacks[from] + [result]
  claim @stacks[to] == (old @stacks)[to] + [result]
  claim every at in 0..@stacks.size {
    if at != from and at != to { @stacks[at] == (old @stacks)[at] }
  }

  claim every container: Container { copies(@stacks, container) == copies(old @stacks, container) }
  claim @layout() == ideal.shifted((old self).layout(), from, to)
  claim every arrival: Batch {
    @can_spare_slot(arrival) == (old self).can_spare_slot(arrival)
  }

  container = @stacks[from].pop() else panic("the stack has a box")
  @stacks[to].push(container)
  proof shift_keeps_spare_slots(@height, old @stacks, @stacks, from, to, container)
  proof shift_keeps_spare_slots(@height, @stacks, old @stacks, to, from, container)
  container
}

// The box that's moved leaves a slot free behind it, and no other's slack changes.
proof fn shift_keeps_spare_slots(
  height: Int,
  before: [Stack],
  after: [Stack],
  from: Int,
  to: Int,
  moved: Container,
) {
  require before.size == after.size, 0 <= from < before.size, 0 <= to < before.size, from != to
  require before[from] == after[from] + [moved], after[to] == before[to] + [moved]
  require after == before.with_item_at(from, after[from]).with_item_at(to, after[to])
  require every stack in before + after { stack.size <= height }
  claim every arrival: Batch {
    if has_spare_slot(height, before, arrival) { has_spare_slot(height, after, arrival) }
  }

  prove free_slots(height, after) == free_slots(height, before)
  prove every batch: Batch {
    leaving_before(after, batch) == leaving_before(before, batch)
  }

  prove free_slots(height, after) >= (height - after[from].size) + (height - after[to].size)
  prove exact_slack(height, after, moved.batch, before[to].size) > 0
  prove every arrival: Batch {
    every at in 0..after.size {
      every tier in 0..after[at].size {
        if has_spare_slot(height, before, arrival) and after[at][tier].batch <= arrival {
          exact_slack(height, after, after[at][tier].batch, tier) > 0
        }
      }
    }
  } by {
    prove (at == to and tier == before[to].size)
      or (tier < before[at].size and after[at][tier] == before[at][tier])
  }
}

// Lifts the top container of a stack onto its truck.
pub fn Bay.hand_over(edit self, from: Size) -> Container {
  proved require @has_box_on(from)
  claim @height == old @height and @stacks.size == old @stacks.size
  claim (old @stacks)[from] == @stacks[from] + [result]
  claim every at in 0..@stacks.size {
    if at != from { @stacks[at] == (old @stacks)[at] }
  }

  claim every container: Container {
    copies(@stacks, container) + (if container == result { 1 } else { 0 })
      == copies(old @stacks, container)
  }

  claim @layout() == ideal.lifted((old self).layout(), from)
  claim @can_spare_slot(result.batch)

  @stacks[from].pop() else panic("the stack has a box")
}

// Puts an arrival on top of a stack.
pub fn Bay.receive(edit self, arrival: Container, to: Size) {
  proved require @has_room_on(to) and @can_spare_slot(arrival.batch)
  claim @height == old @height and @stacks.size == old @stacks.size
  claim @stacks[to] == (old @stacks)[to] + [arrival]
  claim every at in 0..@stacks.size {
    if at != to { @stacks[at] == (old @stacks)[at] }
  }

  claim @layout() == ideal.received((old self).layout(), to, arrival.batch)

  @stacks[to].push(arrival)
}
