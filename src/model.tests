// A slow, plain version of the spec, which uses none of the program's code. It lists every pickup
// order, and makes one choice for all the orders that look the same so far.

// Each stack's batches, from the ground up.
pub type Layout = List<List<Int>>

// A container is known by its position in `layout.flatten()`.
type Order = List<Int>

pub fn pickup_orders(layout: Layout) -> List<Order> {
  batches = layout.flatten()
  var orders: List<Order> = [[]]
  for batch in batches.sorted() {
    var longer = List<Order>()
    for order in orders {
      for id, its_batch in batches {
        if its_batch == batch and not order.has(id) { longer.push(order + [id]) }
      }
    }

    orders = longer
  }

  orders
}

// How many orders take each number of extra lifts under the best plan, or none if every plan can
// get stuck.
pub fn best_counts(height: Int, layout: Layout) -> List<Int>? {
  var stacks = Layout(), first = 0
  for stack in layout {
    stacks.push(List.filled_by(stack.size, tier => first + tier))
    first += stack.size
  }

  tally(try await_truck(height, stacks, pickup_orders(layout)))
}

pub fn tally(lifts: [Int]) -> List<Int> {
  List.filled_by((lifts.max() else 0) + 1, number => lifts.count(each => each == number))
}

pub fn total(counts: [Int]) -> Int { List.filled_by(counts.size, n => n * counts[n]).sum() }

// These two return the extra lifts of each order.
fn await_truck(height: Int, stacks: Layout, orders: [Order]) -> List<Int>? {
  if orders[0].is_empty() { return List.filled(1, 0) }
  var lifts = List<Int>()
  for id in stacks.flatten() {
    rests = orders.filter(order => order[0] == id).map(order => copy order[1..])
    if not rests.is_empty() { lifts.append(try serve(height, stacks, id, rests)) }
  }

  lifts
}

fn serve(height: Int, take stacks: Layout, id: Int, rests: [Order]) -> List<Int>? {
  from = stacks.find_where(stack => stack.has(id)) else panic("it hasn't left yet")
  top = stacks[from].pop() else panic("the stack isn't empty")
  if top == id { return await_truck(height, stacks, rests) }

  var plans = List<List<Int>>()
  for to in 0..stacks.size {
    if to == from or stacks[to].size == height { continue }
    var next = stacks
    next[to].push(top)
    if serve(height, next, id, rests) is some(lifts) { plans.push(lifts.map(each => each + 1)) }
  }

  plans.min_by(lifts => (lifts.sum(), lifts.sorted().reversed()))
}
