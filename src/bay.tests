const a = Container { name: "A", batch: 1 }
const b = Container { name: "B", batch: 2 }
const c = Container { name: "C", batch: 2 }

test "the crane works from the top of each stack" {
  var bay = Bay.new(2, [[a, b], []])
  expect not bay.has_room_on(0) and not bay.has_box_on(1)
  expect bay.shift(0, 1) == b
  bay.receive(c, 1)
  expect bay.hand_over(0) == a
  expect bay.stacks == [[], [b, c]]
  expect bay.size() == 2
}

expect Bay.new(1, [[a], [b, c]]) fails :too_tall(1)

// There's nowhere to put B, unless its own truck is sure to come first.
expect Bay.new(2, [[a, b]]) fails :trapped(Container { name: "A", .. })
expect Bay.new(2, [[c, b]]) fails :trapped(Container { name: "C", .. })
expect Bay.new(2, [[b, a]]).size() == 2

test "only the earliest batch is due" {
  expect Bay.new(3, [[b, a], [c]]).due() == [Spot { stack: 0, tier: 1 }]
  expect Bay.new(3, [[b], [], [c]]).due()
    == [Spot { stack: 0, tier: 0 }, Spot { stack: 2, tier: 0 }]
  expect Bay.new(3, [[]]).due().is_empty()
}

test "a box is set aside on another stack that has room" {
  expect Bay.new(2, [[a, b], [c, c], [c], []]).places_aside(Spot { stack: 0, tier: 0 }) == [2, 3]
}

test "an arrival can't have the last free slot if it may be needed" {
  bay = Bay.new(2, [[b, c], [c]])
  expect bay.trapped_by(1) is none
  expect bay.trapped_by(2) == b
  expect bay.trapped_by(3) == b
}

test "the tallest height limit doesn't overflow" {
  expect Bay.new(Int.max_value(), [[a, b], [], []]).trapped_by(1) is none
}

test "a refusal names the stack or the container that's at fault" {
  expect Bay.new(1, [[a], [b, c], []]) fails :too_tall(1)
  late = Container { name: "Z", batch: 9 }
  expect Bay.new(3, [[late, b, c]]) fails :trapped(Container { name: "B", .. })
  expect Bay.new(3, [[late, b, c], [late, late]]).trapped_by(2) == b
}
