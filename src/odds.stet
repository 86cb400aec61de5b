// The odds of each number of extra lifts. They're kept as counts of equally likely pickup orders,
// so nothing is ever rounded.

// `counts[n]` is the number of orders that take n extra lifts. The last count is never 0.
pub type Odds { pub readonly counts: List<Int> }
  claim every count in @counts { count >= 0 }

// A bay with nothing in it has one pickup order, which takes no lifts.
pub fn Odds.of_empty_bay() -> Odds { Odds { counts: [1] } }

// The start of a sum, which has no orders yet.
pub fn Odds.zero() -> Odds { Odds { counts: [] } }

pub fn Odds.count(self, lifts: Int) -> Int { @counts.get(lifts) else 0 }

pub fn Odds.orders(self) -> Int {
  claim result == @exact_orders()

  @counts.sum()
}

pub spec fn Odds.exact_orders(self) -> Int { @counts.sum() }

// The extra lifts of all the orders together. Divided by `orders`, it's the expected number.
pub fn Odds.total_lifts(self) -> Int {
  claim result == @exact_lifts()

  var total = 0
  for lifts, count in @counts { total += lifts * count }

  total
}

pub spec fn Odds.exact_lifts(self) -> Int { lifts_in(@counts) }

spec fn lifts_in(counts: [Int]) -> Int {
  last = counts.last() else return 0
  lifts_in(counts[..counts.size - 1]) + (counts.size - 1) * last
}

// Whether every order takes the same number of lifts.
pub fn Odds.is_certain(self) -> Bool { @counts.count(count => count > 0) == 1 }

// Adds the orders that begin with another truck.
pub fn Odds.add(edit self, other: Odds) {
  claim every lifts: Int {
    @count(lifts) == (old self).count(lifts) + other.count(lifts)
  }

  claim @exact_orders() == (old self).exact_orders() + other.exact_orders()
  claim @exact_lifts() == (old self).exact_lifts() + other.exact_lifts()

  if @counts.size < other.counts.size { @counts.grow_to(other.counts.size, 0) }
  for lifts, count in other.counts { @counts[lifts] += count }
  proof lifts_add_up((old self).counts, other.counts, @counts)
}

proof fn lifts_add_up(a: [Int], b: [Int], both: [Int]) {
  require both.size == max(a.size, b.size)
  require every at, count in both { count == (a.get(at) else 0) + (b.get(at) else 0) }
  claim lifts_in(both) == lifts_in(a) + lifts_in(b)

  size = both.size - 1
  if size >= 0 {
    lifts_add_up(a[..min(a.size, size)], b[..min(b.size, size)], both[..size])
  }
}

// The same orders, each with some more lifts.
pub fn Odds.plus_lifts(self, more: Size) -> Odds {
  claim every lifts: Size { result.count(lifts) == @count(lifts - more) }
  claim result.exact_orders() == @exact_orders()
  claim result.exact_lifts() == @exact_lifts() + more * @exact_orders()

  proof lifts_move_up(List.filled(more, 0), @counts)
  Odds { counts: List.filled(more, 0) + @counts }
}

proof fn lifts_move_up(zeros: [Int], counts: [Int]) {
  require every zero in zeros { zero == 0 }
  claim lifts_in(zeros + counts) == lifts_in(counts) + zeros.size * counts.sum()

  if counts.size > 0 { lifts_move_up(zeros, counts[..counts.size - 1]) }
}

// Compares two plans for the same orders. The fewer expected lifts win, and in a tie, the lesser
// chance of the highest number of lifts. Adding the same odds to both never changes the winner,
// which is why the best plan can be put together from the best plans of its parts.
pub fn Odds.is_better_than(self, other: Odds) -> Bool {
  claim if result {
    @exact_lifts() <= other.exact_lifts()
  } else {
    @exact_lifts() >= other.exact_lifts()
  }

  claim if @exact_lifts() == other.exact_lifts() { result == @has_milder_worst_case(other) }

  if @total_lifts() != other.total_lifts() { return @total_lifts() < other.total_lifts() }
  for lifts in reverse 0..max(@counts.size, other.counts.size) {
    if @count(lifts) != other.count(lifts) { return @count(lifts) < other.count(lifts) }
  }

  false
}

// At the highest number of lifts where their counts differ, this one has fewer orders.
spec fn Odds.has_milder_worst_case(self, other: Odds) -> Bool {
  limit = max(@counts.size, other.counts.size)
  any lifts in 0..limit {
    @count(lifts) < other.count(lifts)
      and every more in lifts + 1..limit { @count(more) == other.count(more) }
  }
}
