// Compares what's printed for random bays with what the slow models work out.
import random
import server/scenarios { run_command }
import ../bay { Container }
import ../main { with_tool }
import ../model
import ../plain_idle
import ../plain_search { PlainSearch, best_of }
import ../samples
import ./arrivals { follow_advice, output_for }

// The plain search's own bay. Each method adds the `exact_lines` that it expects to be printed.
type Yard { stacks: List<List<Container>>, plain: PlainSearch, lines: List<Text> = [] }

fn Yard.layout(self) -> model.Layout {
  @stacks.map(stack => stack.map(container => Int(container.batch)))
}

fn Yard.serve(edit self, called: Container) {
  from = @stacks.find_where(stack => stack.has(called)) else panic("it's in the bay")
  tier = @stacks[from].find(called) else panic("it's in that stack")
  lifts = @stacks[from].size - 1 - tier
  @lines.push("Truck for {called.name}: {lifts.with_noun("extra lift", "extra lifts")}")
  while @stacks[from].size > tier + 1 {
    to = @plain.best_move(@layout(), from, tier).stack
    top = @stacks[from].pop() else panic("it's above the container")
    @lines.push("move {top.name} from stack {from + 1} to stack {to + 1}")
    @stacks[to].push(top)
  }

  _ = @stacks[from].pop()
  @lines.push("load {called.name} from stack {from + 1}")
}

// Serves some trucks at random, and returns the options that name them.
fn Yard.serve_some(edit self, seed: u64) -> Text {
  var rng = random.new(seed), options = ""
  for _ in 0..3 + rng.below(6) {
    var waiting = @stacks.flatten()
    rng.shuffle(edit waiting)
    called = waiting.min_by(container => container.batch) else panic("one is left")
    @serve(called)
    options.add(" --truck {called.name}")
  }

  options
}

fn Yard.restack(edit self, allowance: Int, batch: Int) {
  plans = plain_idle.best_plans(@plain.height, @layout(), allowance, batch)
  @lines.push("Idle crane: {plans[allowance].moves.size.with_noun("move", "moves")}")
  for (from, to) in plans[allowance].moves {
    top = @stacks[from].pop() else panic("the model only lifts a box that's there")
    @lines.push("move {top.name} from stack {from + 1} to stack {to + 1}")
    @stacks[to].push(top)
  }

  @lines.push("moves allowed expected extra lifts with the arrival")
  for allowed, plan in plans { @lines.push("{allowed} {mean(plan.counts)}") }
}

fn Yard.add_odds(edit self, counts: [Int]) {
  orders = counts.sum().with_noun("pickup order", "pickup orders")
  @lines.push("Expected extra lifts: {mean(counts)} over {orders}")
  @lines.push("extra lifts odds percent")
  for lifts, count in counts {
    if count > 0 { @lines.push("{lifts} {fraction(count, counts.sum())}") }
  }
}

fn Yard.compare_stacks(edit self, batch: Int) {
  plans = @plain.arrival_plans(@layout(), batch)
  best = best_of(plans)
  @lines.push("Next arrival, in batch {batch}: put it on stack {best.stack + 1}")
  @lines.push("stack expected extra lifts")
  for plan in plans { @lines.push("{plan.stack + 1} {mean(plan.counts)}") }
  @lines.push("With the arrival on stack {best.stack + 1}")
  @add_odds(best.counts)
}

fn fraction(top: Int, bottom: Int) -> Text {
  common = top.gcd(bottom)
  if bottom == common { "{top / common}" } else { "{top / common}/{bottom / common}" }
}

fn mean(counts: [Int]) -> Text { fraction(model.total(counts), counts.sum()) }

// The lines with their spaces squeezed, and without the drawings, the decimals and the bars.
fn exact_lines(output: Str) -> List<Text> {
  var lines = List<Text>()
  for line in output.lines() {
    words = line.words().filter(word => not (word.has('(') or word.has('%') or word.has('#')))
    if words is [] | ["Bay", ..] | ["tier", ..] | ["stack", "1", ..] { continue }
    lines.push(words.join(" ").replace(", over", " over"))
  }

  lines
}

// The stack and the expected lifts in the guide's one row for this batch.
fn guide_row(output: Str, batch: Int) -> Text {
  (_, guide) = output.cut_text("best stack  expected extra lifts\n")
  var rows = List<Text>()
  for line in exact_lines(guide else "") {
    words = line.words().list()
    is_covered = match words[..words.size - 2] {
      [only] => only.to_int() == batch
      [first, "or", "later"] => first.to_int() is some(low) and low <= batch
      [first, "to", last] =>
        first.to_int() is some(low) and last.to_int() is some(high) and low <= batch <= high
      else => false
    }

    if is_covered { rows.push(words.last_items(2).join(" ")) }
  }

  rows.join("; ")
}

test "the printed moves, odds and advice are the plain search's" (seed: u64) with scenarios {
  (height, layout) = samples.close_contest(seed, each(10, 11))
  stacks = samples.bay_of(height, layout).stacks
  input = samples.text_of(height, stacks)
  var yard = Yard { stacks, plain: PlainSearch { height } }
  trucks = yard.serve_some(seed)
  yard.add_odds(yard.plain.counts(yard.layout()))
  batch = 1 + Int(seed % 6)
  yard.compare_stacks(batch)
  best = best_of(yard.plain.arrival_plans(yard.layout(), batch))
  with_tool(() => {
    expect exact_lines(run_command("--arrival {batch}{trucks}", input: input).stdout) == yard.lines
    expect guide_row(run_command(trucks, input: input).stdout, batch)
      == "{best.stack + 1} {mean(best.counts)}"
  })
}

test "a bay of ten takes one arrival, as the plain search would, and no second" (seed: u64) {
  (height, layout) = samples.close_contest(seed, 10)
  var stacks = samples.bay_of(height, layout).stacks
  var yard = Yard { stacks, plain: PlainSearch { height } }
  batch = 1 + Int(seed % 6)
  yard.add_odds(yard.plain.counts(layout))
  yard.compare_stacks(batch)
  expect exact_lines(output_for(height, stacks, batch)) == yard.lines
  expect follow_advice(height, edit stacks, batch)
  for second in 1..=7 { expect not follow_advice(height, edit stacks, second) }
}

test "the printed idle moves, and all that follows, are the model's" (seed: u64) with scenarios {
  (height, layout) = samples.close_contest(seed, 11)
  stacks = samples.bay_of(height, layout).stacks
  input = samples.text_of(height, stacks)
  var yard = Yard { stacks, plain: PlainSearch { height } }
  trucks = yard.serve_some(seed)
  batch = 1 + Int(seed % 5)
  allowance = 1 + Int(seed % 3)
  yard.restack(allowance, batch)
  yard.add_odds(yard.plain.counts(yard.layout()))
  yard.compare_stacks(batch)
  with_tool(() => {
    output = run_command("--idle {allowance} --arrival {batch}{trucks}", input: input).stdout
    expect exact_lines(output) == yard.lines
  })
}
