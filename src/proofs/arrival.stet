// What a planner gets by following the advice for an arrival.
part of arrival

// The new stacks are accepted as a bay, of at most eleven, and a later search finds the orders and
// the lifts that the advice gave. Nothing calls this. It's a function because a lemma can't edit a
// Search.
pub fn keeps_promise(
  edit search: Search,
  edit later: Search,
  bay: Bay,
  arrival: Container,
) -> Bool {
  claim succeeds and result

  :put_on(best, _) = advise(edit search, bay, arrival.batch) else return true
  var placed = bay
  placed.receive(arrival, best.stack)
  next = Bay.new(placed.height, placed.stacks)
  odds = later.odds(next)
  next.size() <= 11
    and odds.orders() == best.odds.orders()
    and odds.total_lifts() == best.odds.total_lifts()
}
