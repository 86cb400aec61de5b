// The odds of each number of extra lifts. They're kept as counts of equally likely pickup orders,
// so nothing is ever rounded.

// `counts[n]` is the number of orders that take n extra lifts. The last count is never 0.
pub type Odds { pub readonly counts: List<Int> }
  claim every count in @counts { count >= 0 }

// A bay with nothing in it has one pickup order, which takes no lifts.
pub fn Odds.of_empty_bay() -> Odds { Odds { counts: [1] } }

// The start of a sum, which has no orders yet.
pub fn Odds.zero() -> Odds { Odds { counts: [] } }

pub fn Odds.count(self, lifts: Int) -> Int { @counts.get(lifts) else 0 }

pub fn Odds.orders(self) -> Int {
  claim result == @exact_orders()

  @counts.sum()
}

pub spec fn Odds.exact_orders(self) -> Int { @counts.sum() }

// The extra lifts of all the orders together. Divided by `orders`, it's the expected number.
pub fn Odds.total_lifts(self) -> Int {
  var total = 0
  for lifts, count in @counts { total += lifts * count }
  total
}

// Adds the orders that begin with another truck.
pub fn Odds.add(edit self, other: Odds) {
  claim every lifts: Int {
    @count(lifts) == (old self).count(lifts) + other.count(lifts)
  }

  claim @exact_orders() == (old self).exact_orders() + other.exact_orders()

  if @counts.size < other.counts.size { @counts.grow_to(other.counts.size, 0) }
  for lifts, count in other.counts { @counts[lifts] += count }
}

// The same orders, each with some more lifts.
pub fn Odds.plus_lifts(self, more: Size) -> Odds {
  claim every lifts: Size { result.count(lifts) == @count(lifts - more) }
  claim result.exact_orders() == @exact_orders()

  Odds { counts: List.filled(more, 0) + @counts }
}

// Compares two plans for the same orders. The fewer expected lifts win, and in a tie, the lesser
// chance of the highest number of lifts. Adding the same odds to both never changes the winner,
// which is why the best plan can be put together from the best plans of its parts.
pub fn Odds.is_better_than(self, other: Odds) -> Bool {
  claim if result {
    @total_lifts() <= other.total_lifts()
  } else {
    @total_lifts() >= other.total_lifts()
  }

  if @total_lifts() != other.total_lifts() { return @total_lifts() < other.total_lifts() }
  for lifts in reverse 0..max(@counts.size, other.counts.size) {
    if @count(lifts) != other.count(lifts) { return @count(lifts) < other.count(lifts) }
  }

  false
}
