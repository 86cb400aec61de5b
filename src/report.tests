expect Fraction.of(8, 12).text() == "2/3"
expect Fraction.of(0, 12).text() == "0"
expect Fraction.of(24, 12).text() == "2"

expect percent(2, 3) == "66.67%"
expect percent(6, 6) == "100.00%"
expect percent(1, 3_628_800) == "<0.01%"
expect percent(3_628_799, 3_628_800) == ">99.99%"

// The counts are of the orders that take 0, 1, 2 and so on extra lifts.
fn odds_of(counts: [Int]) -> Odds {
  var odds = Odds.zero()
  for lifts, count in counts {
    for _ in 0..count { odds.add(Odds.of_empty_bay().plus_lifts(lifts)) }
  }

  odds
}

test "a half is rounded up" {
  expect percent(1, 32) == "3.13%"
  expect expected(odds_of([15, 1])) == "1/16 (0.063)"
}

test "a number of lifts that can't happen has no row" {
  expect odds_table(odds_of([0, 3, 0, 1])) == """
    Expected extra lifts: 3/2 (1.500), over 4 pickup orders

    extra lifts  odds  percent
              1   3/4   75.00%  ##############################
              3   1/4   25.00%  ##########

    """
}
