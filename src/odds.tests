test "orders are added up by their number of lifts" {
  var odds = Odds.zero()
  odds.add(Odds.of_empty_bay().plus_lifts(2))
  odds.add(Odds { counts: [1, 0, 2, 1] })
  expect odds.counts == [1, 0, 3, 1]
  expect odds.orders() == 5 and odds.total_lifts() == 9
}

test "fewer expected lifts win, and then the milder worst case" {
  steady = Odds { counts: [0, 4] }
  risky = Odds { counts: [2, 0, 2] }
  quick = Odds { counts: [3, 0, 0, 1] }
  expect steady.is_better_than(risky) and not risky.is_better_than(steady)
  expect quick.is_better_than(steady) and not steady.is_better_than(quick)
  expect not steady.is_better_than(steady)
}

test "a tie is settled by the highest number of lifts, and not the lowest" {
  // Both take 6 lifts in 4 orders.
  milder = Odds { counts: [1, 0, 3] }
  wilder = Odds { counts: [0, 3, 0, 1] }
  expect milder.is_better_than(wilder) and not wilder.is_better_than(milder)
}
