import ./samples { bay_of }

// The 3 and the 2 above the called container have to move, and so does the other 3. The upper two
// of the 2s in the last stack have chances of 1/2 and 2/3.
test "each box counts for its chance of being in the way" {
  bay = bay_of(4, [[1, 1, 3, 2], [2, 3], [2, 2, 2]])
  expect least_lifts(bay, Spot { stack: 0, tier: 1 }) * 6 == (3 * 6 + 3 + 4) * parts_per_lift
}

test "each idle move can take one box out of the way" {
  bay = bay_of(4, [[1, 1, 3], [2, 3]])
  expect [0, 1, 2, 3].map(moves => least_after_moves(bay, moves) * 2 / parts_per_lift)
    == [5, 3, 1, 0]
}

// The 3 has to go on a 2, since the 4s are full. The 2 would then be in the way half of the time.
test "a box that's set aside counts again for the least chance that any stack offers" {
  bay = bay_of(3, [[1, 2, 3], [2], [4, 4, 4], [1]])
  spot = Spot { stack: 0, tier: 0 }
  expect (least_with_second_moves(bay, spot) - least_lifts(bay, spot)) * 2 == 3 * parts_per_lift
}
