const a = Container { name: "A", batch: 1 }
const b = Container { name: "B", batch: 2 }
const c = Container { name: "C", batch: 2 }

test "the crane works from the top of each stack" {
  var bay = Bay.new(2, [[a, b], []])
  expect not bay.has_room_on(0) and not bay.has_box_on(1)
  bay.shift(0, 1)
  bay.receive(c, 1)
  expect bay.hand_over(0) == a
  expect bay.stacks == [[], [b, c]]
  expect bay.size() == 2
}

expect Bay.new(1, [[a], [b, c]]) fails :too_tall(1)
