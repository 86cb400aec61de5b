// Chooses a stack for the next arrival, which is taken in before the next truck comes.
import ./bay { Batch, Bay, Container, are_alike, batches }
import ./odds { Odds }
import ./search { Search }

// The odds of emptying the bay, with the arrival on this stack.
pub data Choice { stack: Size, odds: Odds }

pub type Advice = put_on(best: Choice, choices: List<Choice>) | turn_away(Refusal)
pub type Refusal = bay_is_full | would_trap(Container)

pub fn advise(edit search: Search, bay: Bay, batch: Batch) -> Advice {
  // An arrival is turned away just when there's no room, or when it could trap a container.
  claim (result is :put_on(_, _))
    == (bay.can_spare_slot(batch) and any at in 0..bay.stacks.size { bay.has_room_on(at) })
  claim if result is :put_on(best, choices) {
    bay.has_room_on(best.stack) and choices.has(best) and every at in 0..bay.stacks.size {
      if bay.has_room_on(at) {
        any choice in choices { choice.stack == at }
      }
    }
  }

  claim if result is :put_on(best, choices) {
    every choice in choices { best.odds.exact_lifts() <= choice.odds.exact_lifts() }
  }

  if bay.stacks.all(stack => stack.size == bay.height) { return :turn_away(:bay_is_full) }
  if bay.trapped_by(batch) is some(container) { return :turn_away(:would_trap(container)) }

  choices = weigh_stacks(edit search, bay, batch)
  var best = choices[0]
  for choice in choices {
    if choice.odds.is_better_than(best.odds) { best = choice }
  }

  :put_on(best, choices)
}

// A choice for each stack that has room, in order.
fn weigh_stacks(edit search: Search, bay: Bay, batch: Batch) -> List<Choice> {
  proved require bay.can_spare_slot(batch)
  claim every choice in result { bay.has_room_on(choice.stack) }
  claim every at in 0..bay.stacks.size {
    if bay.has_room_on(at) {
      any choice in result { choice.stack == at }
    }
  }

  var choices = List<Choice>()
  for at, stack in bay.stacks {
    if not bay.has_room_on(at) { continue }
    if choices.first_where(choice => are_alike(bay.stacks[choice.stack], stack)) is some(twin) {
      choices.push(Choice { stack: at, odds: twin.odds })
      continue
    }

    var next = bay
    next.receive(Container { name: "the arrival", batch }, at)
    choices.push(Choice { stack: at, odds: search.odds(next) })
  }

  choices
}

// Batches that all get the same advice. With no `last`, it's every batch from `first` on.
pub data Span { first: Batch, last: Batch? }

// Covers every batch that an arrival could be in: each of the bay's own, and the gaps around them.
pub fn spans(bay: Bay) -> List<Span> {
  var present = bay.stacks.flat_map(batches).sorted()
  present.dedup()
  var found = List<Span>(), next: Batch = 1
  for batch in present {
    if next < batch { found.push(Span { first: next, last: batch - 1 }) }
    found.push(Span { first: batch, last: batch })
    if batch == Int.max_value() { return found }
    next = batch + 1
  }

  found.push(Span { first: next, last: none })
  found
}
