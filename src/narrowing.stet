// Drops the empty stacks that a bay has to spare. With one for every container, more of them can't
// help, and would only slow a search.
import ./bay { Bay, Container, Stack, empty_stack_leaves_slack }
import ./ideal

// The bay with an empty stack at most for each container and each arrival, and the numbers of the
// stacks that are kept. The first ones stay, in order, so ties between stacks go the same way.
pub fn without_spare_stacks(bay: Bay, arrivals: Size) -> (Bay, List<Size>) {
  spec most = ideal.box_count(bay.layout()) + arrivals
  proved require most > 0
  claim never panics except [prelude.Slice.sum, bay.slack]
  claim result.0.height == bay.height and are_kept(result.0.stacks, bay, result.1)
  claim ideal.are_equivalent(result.0.layout(), bay.layout())

  // Either nothing was dropped, or there are still that many stacks, and an empty one among them.
  claim result.0.stacks == bay.stacks
    or (most <= result.0.stacks.size <= bay.stacks.size and result.0.stacks.has([]))

  size = bay.size()
  var stacks = List<Stack>(), kept = List<Size>(), empty_stacks = 0
  for at, stack in bay.stacks {
    invariant kept.size == stacks.size and 0 <= empty_stacks <= stacks.size <= at
    invariant every place, number in kept { number < at and stacks[place] == bay.stacks[number] }
    invariant stacks == bay.stacks[..at] or (empty_stacks >= most and stacks.has([]))
    invariant empty_stacks == 0 or stacks.has([])

    if stack.is_empty() {
      if empty_stacks - arrivals >= size { continue }
      empty_stacks += 1
    }

    stacks.push(stack)
    kept.push(at)
  }

  proof empty_stack_leaves_slack(bay.height, stacks)
  proof ideal.dropping_empty_stacks(ideal.layout_of(stacks), bay.layout())
  (Bay.new(bay.height, stacks) catch _ { panic("an empty stack can take any box") }, kept)
}

// These are the stacks that have the `kept` numbers in the whole bay, in the same order.
pub spec fn are_kept(stacks: [[Container]], whole: Bay, kept: [Size]) -> Bool {
  kept.size == stacks.size
    and (every at, number in kept {
      number < whole.stacks.size and stacks[at] == whole.stacks[number]
    })
    and every at in 0..kept.size {
      every other in 0..at { kept[other] < kept[at] }
    }
}
