// Words the results for the planner. Stacks and tiers count from 1 here.
import unicode
import ./arrival { Advice, NameTaken, Refusal, Span }
import ./bay { Batch, Bay, Container, Flaw, max_containers }
import ./bay_file { ParseError }
import ./crane { Move }
import ./idle { Restacking }
import ./odds { Odds }
import ./pickup { Pickup, WrongTruck }

const bar_width = 40  // For a certainty.

type Lifts = Decimal(3)
type Percent = Decimal(2)

// The bay as seen from the side.
pub fn drawing(bay: Bay) -> Text {
  tallest = bay.stacks.map(stack => stack.size).max() else 0
  var rows = List<List<Text>>()
  for tier in reverse 0..tallest {
    cells = bay.stacks.map(stack => if tier < stack.size { label(stack[tier]) } else { "." })
    rows.push(["tier {tier + 1}"] + cells)
  }

  rows.push(["stack"] + List.filled_by(bay.stacks.size, at => "{at + 1}"))
  "Bay of {bay.size().with_noun("container", "containers")}, height limit {bay.height}\n\n"
    + unicode.format_table(rows, [])
}

fn label(container: Container) -> Text { "{container.name}:{container.batch}" }

pub fn crane_steps(served: Pickup) -> Text {
  name = served.container.name
  var text = "Truck for {name}: {served.moves.size.with_noun("extra lift", "extra lifts")}\n"
  for move in served.moves { text.add(move_line(move)) }

  text + "  load {name} from stack {served.from + 1}\n"
}

fn move_line(move: Move) -> Text {
  "  move {move.container.name} from stack {move.from + 1} to stack {move.to + 1}\n"
}

// Lists the advised moves, and what the best plan of up to each number of moves leaves.
pub fn idle_advice(restacking: Restacking) -> Text {
  moves = restacking.advised().moves
  var text = "Idle crane: {moves.size.with_noun("move", "moves")}\n"
  for move in moves { text.add(move_line(move)) }

  with_what = if restacking.awaited is none { "" } else { " with the arrival" }
  var rows: List<List<Text>> = [["moves allowed", "expected extra lifts{with_what}"]]
  for allowed, plan in restacking.plans { rows.push(["{allowed}", expected(plan.odds)]) }

  text + "\n" + unicode.format_table(rows, [:right])
}

pub fn odds_table(odds: Odds) -> Text {
  orders = odds.orders()
  var rows: List<List<Text>> = [["extra lifts", "odds", "percent"]]
  for lifts, count in odds.counts {
    if count == 0 { continue }
    bar = "#".repeat((bar_width * count).ceil_div(orders))
    rows.push(["{lifts}", Fraction.of(count, orders).text(), percent(count, orders), bar])
  }

  "Expected extra lifts: {expected(odds)}, "
    + "over {orders.with_noun("pickup order", "pickup orders")}\n\n"
    + unicode.format_table(rows, [:right, :right, :right])
}

// Compares the stacks for an arrival, and gives the odds with it on the best of them.
pub fn arrival_advice(batch: Batch, advice: Advice) -> Text {
  heading = "Next arrival, in batch {batch}"
  match advice {
    :turn_away(reason) => "{heading}: {refusal(reason)}\n"
    :put_on(best, choices) => {
      var rows: List<List<Text>> = [["stack", "expected extra lifts"]]
      for choice in choices { rows.push(["{choice.stack + 1}", expected(choice.odds)]) }
      "{heading}: put it on stack {best.stack + 1}\n\n"
        + unicode.format_table(rows, [:right])
        + "\nWith the arrival on stack {best.stack + 1}\n"
        + odds_table(best.odds)
    }
  }
}

// One line of advice for each batch that the arrival could be in.
pub fn arrival_guide(guide: [(Span, Advice)]) -> Text {
  var rows: List<List<Text>> = [["its batch", "best stack", "expected extra lifts"]]
  for (span, advice) in guide {
    rows.push(match advice {
      :put_on(best, _) => [span_text(span), "{best.stack + 1}", expected(best.odds)]
      :turn_away(reason) => [span_text(span), "none", refusal(reason)]
    })
  }

  "Next arrival\n\n" + unicode.format_table(rows, [:left, :right])
}

fn span_text(span: Span) -> Text {
  last = span.last else return "{span.first} or later"
  if last == span.first { "{last}" } else { "{span.first} to {last}" }
}

fn refusal(reason: Refusal) -> Text {
  match reason {
    :too_many => "use another bay (this one already has {max_containers} containers)"
    :bay_is_full => "use another bay (every stack is full)"
    :would_trap(container) => "use another bay (there might be no room to dig out {container.name})"
  }
}

fn expected(odds: Odds) -> Text {
  mean = Fraction.of(odds.total_lifts(), odds.orders())
  if mean.denominator == 1 { return mean.text() }
  rounded = Lifts.from_ratio(mean.numerator, mean.denominator, :half_up) else panic("it's small")
  "{mean.text()} ({rounded.text()})"
}

// Never rounds a chance to 0% or 100%, which would read as a promise.
fn percent(count: Int, orders: Int) -> Text {
  rounded = Percent.from_ratio(100 * count, orders, :half_up) else panic("it's at most 100")
  if rounded == 0 and count > 0 { return "<0.01%" }
  if rounded == 100 and count < orders { return ">99.99%" }
  "{rounded.text()}%"
}

type Fraction { numerator: Int, denominator: Int }

// In lowest terms.
fn Fraction.of(numerator: Int, denominator: Int) -> Fraction {
  require numerator >= 0, denominator > 0
  claim result.denominator > 0 and result.numerator * denominator == numerator * result.denominator

  common = numerator.gcd(denominator)
  Fraction { numerator: numerator / common, denominator: denominator / common }
}

fn Fraction.text(self) -> Text {
  if @denominator == 1 { "{@numerator}" } else { "{@numerator}/{@denominator}" }
}

pub fn parse_error(error: ParseError) -> Text {
  match error {
    :at_line(number, mistake) => "line {number}: {mistake.message}"
    :no_height => "the bay needs a height limit, such as `height 4`"
    :no_stacks => "the bay needs a stack, such as `stack A:1 B:2`"
  }
}

pub fn flaw(reason: Flaw) -> Text {
  match reason {
    :too_tall(stack) => "stack {stack + 1} is above the height limit"
    :trapped(container) => "the bay is too full: {no_way_out(container)}"
  }
}

pub fn wrong_truck(reason: WrongTruck) -> Text {
  match reason {
    :not_in_bay(name) => "{name} isn't in the bay"
    :too_early(container) =>
      "{container.name} is in batch {container.batch}, " + "and an earlier batch hasn't left yet"
  }
}

pub fn name_taken(taken: NameTaken) -> Text {
  "{taken.name} is already in the bay, and the arrival can't have the same name"
}

fn no_way_out(container: Container) -> Text {
  "if {container.name} is called first in batch {container.batch}, "
    + "there's no room for the boxes above it"
}
