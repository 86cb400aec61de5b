// A bay of containers, and the three things that its crane can do: shift a box between stacks, hand
// one over to a truck, and receive a new one. Stacks and tiers count from 0 here.

// Lower batches leave first.
pub type Batch = Int where it >= 1
pub type Height = Int where it >= 1

pub data Container { name: Text, batch: Batch }

// The container on the ground comes first.
pub type Stack = List<Container>

pub type Bay { pub readonly height: Height, pub readonly stacks: List<Stack> }
  // No stack exceeds the height limit.
  claim every stack in @stacks { stack.size <= @height }

// Why some stacks don't make a bay.
pub type Flaw = too_tall(stack: Size)

pub fn Bay.new(height: Height, take stacks: List<Stack>) -> Bay {
  claim fails == (old stacks).any(stack => stack.size > height)
  claim if succeeds { result.height == height and result.stacks == old stacks }

  if stacks.find_where(stack => stack.size > height) is some(at) { fail Flaw.too_tall(at) }
  Bay { height, stacks }
}

// The number of containers.
pub fn Bay.size(self) -> Int { @stacks.sum(stack => stack.size) }

pub fn Bay.has_room_on(self, stack: Int) -> Bool {
  0 <= stack < @stacks.size and @stacks[stack].size < @height
}

pub fn Bay.has_box_on(self, stack: Int) -> Bool {
  0 <= stack < @stacks.size and @stacks[stack].size > 0
}

// How many times the container appears in the stacks.
pub spec fn copies(stacks: [Stack], container: Container) -> Int {
  stacks.sum(stack => stack.count(each => each == container))
}

// Moves the top container of one stack onto another. This is an extra lift.
pub fn Bay.shift(edit self, from: Size, to: Size) {
  proved require from != to and @has_box_on(from) and @has_room_on(to)
  spec top = (old @stacks)[from].size - 1
  claim @height == old @height and @stacks.size == old @stacks.size
  claim @stacks[from] == (old @stacks)[from][..top]
  claim @stacks[to] == (old @stacks)[to] + [(old @stacks)[from][top]]
  claim every at in 0..@stacks.size {
    if at != from and at != to { @stacks[at] == (old @stacks)[at] }
  }

  claim every container: Container { copies(@stacks, container) == copies(old @stacks, container) }

  container = @stacks[from].pop() else panic("the stack has a box")
  @stacks[to].push(container)
}

// Lifts the top container of a stack onto its truck.
pub fn Bay.hand_over(edit self, from: Size) -> Container {
  proved require @has_box_on(from)
  claim @height == old @height and @stacks.size == old @stacks.size
  claim (old @stacks)[from] == @stacks[from] + [result]
  claim every at in 0..@stacks.size {
    if at != from { @stacks[at] == (old @stacks)[at] }
  }

  claim every container: Container {
    copies(@stacks, container) + (if container == result { 1 } else { 0 })
      == copies(old @stacks, container)
  }

  @stacks[from].pop() else panic("the stack has a box")
}

// Puts an arrival on top of a stack.
pub fn Bay.receive(edit self, arrival: Container, to: Size) {
  proved require @has_room_on(to)
  claim @height == old @height and @stacks.size == old @stacks.size
  claim @stacks[to] == (old @stacks)[to] + [arrival]
  claim every at in 0..@stacks.size {
    if at != to { @stacks[at] == (old @stacks)[at] }
  }

  @stacks[to].push(arrival)
}
