expect Fraction.of(8, 12).text() == "2/3"
expect Fraction.of(0, 12).text() == "0"
expect Fraction.of(24, 12).text() == "2"

expect percent(2, 3) == "66.67%"
expect percent(6, 6) == "100.00%"
expect percent(1, 3_628_800) == "<0.01%"
expect percent(3_628_799, 3_628_800) == ">99.99%"
