// Chooses a stack for the next arrival, which is taken in before the next truck comes.
import ./bay { Batch, Bay, Container, are_alike, batches, max_containers }
import ./bay_file
import ./ideal
import ./odds { Odds }
import ./search { Search, ideal_odds }

part proofs/arrival

// What the planner says of the arrival, as BATCH or NAME:BATCH.
pub data Arrival { name: Text? = none, batch: Batch }

pub Arrival is FromText {
  misfit = "must be BATCH or NAME:BATCH, as in a bay's file, with a batch of at least 1"

  fn read(text: Str) -> Arrival? {
    if text.to_int() is some(number) { return Arrival { batch: try Batch.of(number) } }
    container = try bay_file.parse_lone_container(text)
    Arrival { name: container.name, batch: container.batch }
  }
}

pub Arrival is Shown {
  fn text(self) -> Text {
    if @name is some(name) { "{name}:{@batch}" } else { "{@batch}" }
  }
}

pub data NameTaken { name: Text }

pub fn check_name(bay: Bay, coming: Arrival) {
  name = coming.name else return
  if bay.stacks.any(stack => stack.any(container => container.name == name)) {
    fail NameTaken { name }
  }
}

// The odds of emptying the bay, with the arrival on this stack.
pub data Choice { stack: Size, odds: Odds }

pub type Advice = put_on(best: Choice, choices: List<Choice>) | turn_away(Refusal)
pub type Refusal = too_many | bay_is_full | would_trap(Container)

// An arrival is turned away just when the bay has eleven containers, when there's no room, or when
// it could trap a container. The claims have their own 11, to catch a slip in `max_containers`.
pub spec fn can_take_in(bay: Bay, batch: Batch) -> Bool {
  ideal.box_count(bay.layout()) < 11
    and bay.can_spare_slot(batch)
    and any at in 0..bay.stacks.size { bay.has_room_on(at) }
}

pub fn advise(edit search: Search, bay: Bay, batch: Batch) -> Advice {
  claim (result is :put_on(_, _)) == can_take_in(bay, batch)

  // Having eleven comes before the other reasons.
  claim (result is :turn_away(:too_many)) == (ideal.box_count(bay.layout()) >= 11)

  claim if result is :put_on(best, choices) {
    bay.has_room_on(best.stack) and choices.has(best) and every at in 0..bay.stacks.size {
      if bay.has_room_on(at) {
        any choice in choices { choice.stack == at }
      }
    }
  }

  claim if result is :put_on(best, choices) {
    every choice in choices {
      is_weighed(bay, batch, choice) and best.odds.exact_lifts() <= choice.odds.exact_lifts()
    }
  }

  // No plan that begins with another stack has a lower total, and all are over as many orders.
  claim if result is :put_on(best, _) {
    every at in 0..bay.stacks.size {
      other = ideal.received(bay.layout(), at, batch)
      if bay.has_room_on(at) {
        best.odds.exact_orders() == ideal.pickup_orders(other)
          and best.odds.exact_lifts() <= ideal.fewest_lifts(bay.height, other)
      }
    }
  }

  if bay.size() >= max_containers { return :turn_away(:too_many) }
  if bay.stacks.all(stack => stack.size == bay.height) { return :turn_away(:bay_is_full) }
  if bay.trapped_by(batch) is some(container) { return :turn_away(:would_trap(container)) }

  choices = weigh_stacks(edit search, bay, batch)
  var best = choices[0]
  for choice in choices {
    if choice.odds.is_better_than(best.odds) { best = choice }
  }

  prove is_weighed(bay, batch, best)
  prove every at in 0..bay.stacks.size {
    best.odds.exact_orders() == ideal.pickup_orders(ideal.received(bay.layout(), at, batch))
  } by {
    ideal.arrivals_compare(bay.height, bay.layout(), batch, best.stack, at)
  }

  :put_on(best, choices)
}

// Gives the advice, and stacks the arrival as advised if it has a name.
pub fn take_in(edit search: Search, edit bay: Bay, coming: Arrival) -> Advice {
  advice = advise(edit search, bay, coming.batch)
  if coming.name is some(name) and advice is :put_on(best, _) {
    bay.receive(Container { name, batch: coming.batch }, best.stack)
  }

  advice
}

// The stack has room, and the container on top of it is all that changes.
pub spec fn leads_to(before: Bay, container: Container, to: Int, after: Bay) -> Bool {
  stack = before.stacks.get(to) else return false
  stack.size < before.height
    and after.height == before.height
    and after.stacks == before.stacks.with_item_at(to, stack + [container])
}

// The stack has room, and the odds are those of the bay with the arrival on it.
spec fn is_weighed(bay: Bay, batch: Batch, choice: Choice) -> Bool {
  bay.has_room_on(choice.stack)
    and ideal_odds(choice.odds, bay.height, ideal.received(bay.layout(), choice.stack, batch))
}

// A choice for each stack that has room, in order.
fn weigh_stacks(edit search: Search, bay: Bay, batch: Batch) -> List<Choice> {
  proved require bay.can_spare_slot(batch)
  claim every choice in result { is_weighed(bay, batch, choice) }
  claim every at in 0..bay.stacks.size {
    if bay.has_room_on(at) {
      any choice in result { choice.stack == at }
    }
  }

  var choices = List<Choice>()
  for at, stack in bay.stacks {
    if not bay.has_room_on(at) { continue }
    if choices.first_where(choice => are_alike(bay.stacks[choice.stack], stack)) is some(twin) {
      proof ideal.arrivals_compare(bay.height, bay.layout(), batch, twin.stack, at)
      choices.push(Choice { stack: at, odds: twin.odds })
      continue
    }

    choices.push(Choice { stack: at, odds: search.odds(trial_bay(bay, batch, at)) })
  }

  choices
}

// The bay with a stand-in for the arrival on stack `to`, to be weighed. No odds depend on a name.
pub fn trial_bay(bay: Bay, batch: Batch, to: Size) -> Bay {
  proved require bay.has_room_on(to) and bay.can_spare_slot(batch)
  claim result.height == bay.height
  claim result.layout() == ideal.received(bay.layout(), to, batch)

  var filled = bay
  filled.receive(Container { name: "the arrival", batch }, to)
  filled
}

// Batches that all get the same advice. With no `last`, it's every batch from `first` on.
pub data Span { first: Batch, last: Batch? }

// The advice for each batch that an arrival could be in.
pub fn guide(edit search: Search, bay: Bay) -> List<(Span, Advice)> {
  spans(bay).map(span => (span, advise(edit search, bay, span.first)))
}

// Covers every batch that an arrival could be in: each of the bay's own, and the gaps around them.
fn spans(bay: Bay) -> List<Span> {
  var present = bay.stacks.flat_map(batches).sorted()
  present.dedup()
  var found = List<Span>(), next: Batch = 1
  for batch in present {
    if next < batch { found.push(Span { first: next, last: batch - 1 }) }
    found.push(Span { first: batch, last: batch })
    if batch == Int.max_value() { return found }
    next = batch + 1
  }

  found.push(Span { first: next, last: none })
  found
}
