// Bays for the tests to try.
import random
import ./bay { Batch, Bay, Container }
import ./model { Layout }

// Names each container by the model's number for it.
pub fn bay_of(height: Int, layout: Layout) -> Bay {
  var stacks = List<List<Container>>(), first = 0
  for stack in layout {
    stacks.push(List.filled_by(stack.size, tier => Container {
      name: "{first + tier}",
      batch: stack[tier],
    }))

    first += stack.size
  }

  Bay.new(height, stacks)
}

// The file that describes these stacks.
pub fn text_of(height: Int, stacks: [List<Container>]) -> Text {
  var text = "height {height}\n"
  for stack in stacks {
    text.add("stack {stack.map(container => "{container.name}:{container.batch}").join(" ")}\n")
  }

  text
}

// Every way to fill some stacks with up to `most` containers of batches 1 to 3.
pub fn all_layouts(height: Int, stacks: Int, most: Int) -> List<Layout> {
  var layouts: List<Layout> = [List.filled(stacks, List<Int>())]
  var seen = Set.of(layouts), next = 0
  while next < layouts.size {
    layout = layouts[next]
    next += 1
    if layout.flatten().size == most { continue }
    for at in 0..stacks {
      for batch in 1..=3 {
        var grown = layout
        grown[at].push(batch)
        if grown[at].size <= height and seen.add(grown) { layouts.push(grown) }
      }
    }
  }

  layouts
}

// A height limit and a layout of `size` containers. It may be too full to dig in. No batch has more
// than five, since the tests list every pickup order.
pub fn random_layout(seed: u64, size: Int) -> (Int, Layout) {
  var rng = random.new(seed)
  stacks = 2 + rng.below(3)
  height = size.ceil_div(stacks) + rng.below(4)
  batches = size / 3 + 1 + rng.below(size)
  var layout = List.filled(stacks, List<Int>())
  while layout.flatten().size < size {
    batch = 1 + rng.below(batches)
    if layout.flatten().count(other => other == batch) == 5 { continue }
    edit stack = layout[rng.below(stacks)]
    if stack.size < height { stack.push(batch) }
  }

  (height, layout)
}

// A height limit and `size` containers in four or five stacks, most of them in two. The batches are
// few and mixed, so many places for a box come close to the best, and to the search's bound.
pub fn close_contest(seed: u64, size: Int) -> (Int, Layout) {
  var rng = random.new(seed)
  height = 4 + rng.below(2)
  batches = 2 + rng.below(4)
  var layout = List.filled(4 + rng.below(2), List<Int>())
  while layout.flatten().size < size {
    at = if rng.below(3) == 0 { rng.below(layout.size) } else { rng.below(2) }
    if layout[at].size < height { layout[at].push(1 + rng.below(batches)) }
  }

  (height, layout)
}

// All of Unicode's characters that pass the test.
pub fn chars_where(is_wanted: fn(Char) -> Bool) -> List<Char> {
  var chars = List<Char>()
  for code in 0..=0x10ffff {
    if Char.of(u32(code)) is some(char) and is_wanted(char) { chars.push(char) }
  }

  chars
}
