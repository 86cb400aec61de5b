// These tests run the real main on a simulated machine.
import random
import server/scenarios { CommandResult, run_command }
import ./model
import ./plain_idle
import ./plain_search { PlainSearch, best_of }
import ./samples

pub const small_bay = "height 3\nstack A:1 B:2 C:1\nstack D:1 E:3\nstack F:2\n"

pub fn with_tool(scene: fn()) {
  scenarios.run(main, autostart: false, files: [("bay", small_bay)], scene)
}

// What a run would print, for the tests that try too many bays to start a run for each.
pub fn printed(text: Str, trucks: [Text], coming: Arrival?) -> Text {
  answer(text, trucks, coming).text
}

pub fn refusal(message: Str) -> CommandResult {
  CommandResult { exit_code: 1, stderr: "dig: {message}\n" }
}

test "the bay and its odds are printed, from a file or from standard input" with scenarios {
  expected = """
    Bay of 6 containers, height limit 3

    tier 3  C:1  .    .
    tier 2  B:2  E:3  .
    tier 1  A:1  D:1  F:2
    stack   1    2    3

    Expected extra lifts: 41/12 (3.417), over 12 pickup orders

    extra lifts  odds  percent
              2  1/12    8.33%  ####
              3   1/2   50.00%  ####################
              4   1/3   33.33%  ##############
              5  1/12    8.33%  ####

    Next arrival

    its batch   best stack  expected extra lifts
    1                    3  63/16 (3.938)
    2                    3  13/3 (4.333)
    3                    3  29/6 (4.833)
    4 or later           3  59/12 (4.917)

    """
  with_tool(() => {
    expect run_command("bay") == CommandResult { stdout: expected }
    expect run_command("", input: small_bay) == run_command("bay")
  })
}

test "the stacks are compared for an arrival" with scenarios {
  advice = """
    Next arrival, in batch 2: put it on stack 3

    stack  expected extra lifts
        2  65/12 (5.417)
        3  13/3 (4.333)

    With the arrival on stack 3
    Expected extra lifts: 13/3 (4.333), over 36 pickup orders

    extra lifts   odds  percent
              2   1/36    2.78%  ##
              3   5/18   27.78%  ############
              4  11/36   30.56%  #############
              5    1/6   16.67%  #######
              6    1/6   16.67%  #######
              7   1/18    5.56%  ###

    """
  with_tool(() => {
    expect run_command("bay --arrival 2").stdout.ends_with(advice)
    expect run_command("bay --arrival 0").exit_code == 2
  })
}

test "an arrival is turned away from a bay that's too full" with scenarios {
  with_tool(() => {
    expect run_command("-a 1", input: "height 1\nstack A:1").stdout
      .ends_with("in batch 1: use another bay (every stack is full)\n")
    expect run_command("-a 1", input: "height 2\nstack A:1").stdout
      .ends_with("in batch 1: use another bay (there might be no room to dig out A)\n")
  })
}

test "the guide covers the gaps between batches, and says which arrivals don't fit" with scenarios {
  guide = """
    its batch   best stack  expected extra lifts
    1 to 2               2  2/3 (0.667)
    3                 none  use another bay (there might be no room to dig out A)
    4 or later        none  use another bay (there might be no room to dig out A)

    """
  with_tool(() => {
    expect run_command("", input: "height 2\nstack A:3 B:3\nstack C:3").stdout.ends_with(guide)
  })
}

test "trucks are served in order, and the odds are for what's left" with scenarios {
  steps = """
    Truck for A: 2 extra lifts
      move C from stack 1 to stack 2
      move B from stack 1 to stack 3
      load A from stack 1

    Truck for D: 2 extra lifts
      move C from stack 2 to stack 3
      move E from stack 2 to stack 1
      load D from stack 2

    """
  with_tool(() => {
    rest = run_command("", input: "height 3\nstack E:3\nstack\nstack F:2 B:2 C:1").stdout
    expect run_command("bay --truck A --truck D").stdout.ends_with("{steps}\n{rest}")
    expect run_command("bay -t A -t A") == refusal("A isn't in the bay")
    expect run_command("bay -t B")
      == refusal("B is in batch 2, and an earlier batch hasn't left yet")
  })
}

pub const bay_of_eleven = """
  height 4
  stack A:1 B:2 C:3
  stack D:2 E:1 F:3
  stack G:3 H:2 K:2
  stack I:1 J:2
  """

const drawing_of_eleven = """
  Bay of 11 containers, height limit 4

  tier 3  C:3  F:3  K:2  .
  tier 2  B:2  E:1  H:2  J:2
  tier 1  A:1  D:2  G:3  I:1
  stack   1    2    3    4

  """

const odds_of_eleven = """
  Expected extra lifts: 278/45 (6.178), over 4,320 pickup orders

  extra lifts     odds  percent
            4     1/24    4.17%  ##
            5      2/9   22.22%  #########
            6  131/360   36.39%  ###############
            7   97/360   26.94%  ###########
            8   17/180    9.44%  ####
            9    1/120    0.83%  #

  """

pub const no_twelfth = "use another bay (this one already has 11 containers)"

test "a bay of eleven gets its odds, and takes no arrival" with scenarios {
  guide = """
    Next arrival

    its batch   best stack  expected extra lifts
    1                 none  use another bay (this one already has 11 containers)
    2                 none  use another bay (this one already has 11 containers)
    3                 none  use another bay (this one already has 11 containers)
    4 or later        none  use another bay (this one already has 11 containers)

    """
  start = "{drawing_of_eleven}\n{odds_of_eleven}\n"
  with_tool(() => {
    expect run_command("", input: bay_of_eleven) == CommandResult { stdout: start + guide }
    expect run_command("--arrival 1", input: bay_of_eleven)
      == CommandResult { stdout: "{start}Next arrival, in batch 1: {no_twelfth}\n" }
  })
}

test "the bay of eleven is where the advice for a bay of ten leads" with scenarios {
  with_tool(() => {
    expect run_command("--arrival 2", input: bay_of_eleven.replace(" K:2", "")).stdout
      .ends_with("With the arrival on stack 3\n{odds_of_eleven}")
  })
}

test "once one of the eleven has gone, an arrival gets advice" with scenarios {
  rest = """
    Truck for A: 2 extra lifts
      move C from stack 1 to stack 4
      move B from stack 1 to stack 3
      load A from stack 1

    Bay of 10 containers, height limit 4

    tier 4  .  .    B:2  .
    tier 3  .  F:3  K:2  C:3
    tier 2  .  E:1  H:2  J:2
    tier 1  .  D:2  G:3  I:1
    stack   1  2    3    4

    Expected extra lifts: 271/60 (4.517), over 1,440 pickup orders

    extra lifts  odds  percent
              3   1/8   12.50%  #####
              4  5/12   41.67%  #################
              5  3/10   30.00%  ############
              6  2/15   13.33%  ######
              7  1/40    2.50%  #

    Next arrival, in batch 3: put it on stack 1

    stack  expected extra lifts
        1  51/10 (5.100)
        2  61/10 (6.100)
        4  61/10 (6.100)

    With the arrival on stack 1
    Expected extra lifts: 51/10 (5.100), over 5,760 pickup orders

    extra lifts   odds  percent
              3   1/18    5.56%  ###
              4    1/4   25.00%  ##########
              5  16/45   35.56%  ###############
              6   7/30   23.33%  ##########
              7   4/45    8.89%  ####
              8   1/60    1.67%  #

    """
  with_tool(() => {
    expect run_command("--truck A --arrival 3", input: bay_of_eleven)
      == CommandResult { stdout: "{drawing_of_eleven}\n{rest}" }
  })
}

test "a twelfth container is refused, whatever trucks are given" with scenarios {
  with_tool(() => {
    expect run_command(each("", "--truck L", "-t A -t E"), input: "{bay_of_eleven} L:1\n")
      == refusal("line 5: a bay can have at most 11 containers")
  })
}

test "having eleven is the reason, even if every stack is full" with scenarios {
  input = "height 11\nstack K:11 J:10 I:9 H:8 G:7 F:6 E:5 D:4 C:3 B:2 A:1\n"
  expected = """
    Bay of 11 containers, height limit 11

    tier 11  A:1
    tier 10  B:2
    tier 9   C:3
    tier 8   D:4
    tier 7   E:5
    tier 6   F:6
    tier 5   G:7
    tier 4   H:8
    tier 3   I:9
    tier 2   J:10
    tier 1   K:11
    stack    1

    Expected extra lifts: 0, over 1 pickup order

    extra lifts  odds  percent
              0     1  100.00%  ########################################

    Next arrival, in batch 2: use another bay (this one already has 11 containers)

    """
  with_tool(() => {
    expect run_command("--arrival 2", input: input) == CommandResult { stdout: expected }
  })
}

test "having eleven is the reason, even if the arrival could trap a container" with scenarios {
  // The one free slot is needed to dig out A.
  input = "height 4\nstack C:4 D:3 A:1 B:2\nstack E:8 F:7 G:6 H:5\nstack I:11 J:10 K:9\n"
  expect bay_file.parse(input).trapped_by(2)?.name == "A"
  with_tool(() => {
    expect run_command("-a 2", input: input).stdout.ends_with("in batch 2: {no_twelfth}\n")
  })
}

test "a bay of eleven that's too full is refused, even for a truck that would clear it"
    with scenarios {
  input = "height 4\nstack B:3 A:1 C:1 D:1\nstack E:3 F:3 G:2 H:2\nstack I:3 J:3 K:2\n"
  with_tool(() => {
    expect run_command("--truck D", input: input) == refusal(
      "the bay is too full: if A is called first in batch 1, there's no room for the boxes above it"
    )
  })
}

test "the moves for a truck are the same whichever truck comes next" with scenarios {
  with_tool(() => {
    (first_truck, some(_)) =
      run_command("bay -t A -t C").stdout.cut_text("Truck for C") else panic("C is served")
    expect run_command("bay -t A -t D").stdout.starts_with(first_truck)
  })
}

// The plain search's own bay. Each method adds the `exact_lines` that it expects to be printed.
type Yard { stacks: List<List<Container>>, plain: PlainSearch, lines: List<Text> = [] }

fn Yard.layout(self) -> model.Layout {
  @stacks.map(stack => stack.map(container => Int(container.batch)))
}

fn Yard.serve(edit self, called: Container) {
  from = @stacks.find_where(stack => stack.has(called)) else panic("it's in the bay")
  tier = @stacks[from].find(called) else panic("it's in that stack")
  lifts = @stacks[from].size - 1 - tier
  @lines.push("Truck for {called.name}: {lifts.with_noun("extra lift", "extra lifts")}")
  while @stacks[from].size > tier + 1 {
    to = @plain.best_move(@layout(), from, tier).stack
    top = @stacks[from].pop() else panic("it's above the container")
    @lines.push("move {top.name} from stack {from + 1} to stack {to + 1}")
    @stacks[to].push(top)
  }

  _ = @stacks[from].pop()
  @lines.push("load {called.name} from stack {from + 1}")
}

fn Yard.add_odds(edit self, counts: [Int]) {
  orders = counts.sum().with_noun("pickup order", "pickup orders")
  @lines.push("Expected extra lifts: {mean(counts)} over {orders}")
  @lines.push("extra lifts odds percent")
  for lifts, count in counts {
    if count > 0 { @lines.push("{lifts} {fraction(count, counts.sum())}") }
  }
}

fn Yard.compare_stacks(edit self, batch: Int) {
  plans = @plain.arrival_plans(@layout(), batch)
  best = best_of(plans)
  @lines.push("Next arrival, in batch {batch}: put it on stack {best.stack + 1}")
  @lines.push("stack expected extra lifts")
  for plan in plans { @lines.push("{plan.stack + 1} {mean(plan.counts)}") }
  @lines.push("With the arrival on stack {best.stack + 1}")
  @add_odds(best.counts)
}

fn fraction(top: Int, bottom: Int) -> Text {
  common = top.gcd(bottom)
  if bottom == common { "{top / common}" } else { "{top / common}/{bottom / common}" }
}

fn mean(counts: [Int]) -> Text { fraction(model.total(counts), counts.sum()) }

// The lines with their spaces squeezed, and without the drawings, the decimals and the bars.
fn exact_lines(output: Str) -> List<Text> {
  var lines = List<Text>()
  for line in output.lines() {
    words = line.words().filter(word => not (word.has('(') or word.has('%') or word.has('#')))
    if words is [] | ["Bay", ..] | ["tier", ..] | ["stack", "1", ..] { continue }
    lines.push(words.join(" ").replace(", over", " over"))
  }

  lines
}

// Serves some trucks at random, and returns the options that name them.
fn Yard.serve_some(edit self, seed: u64) -> Text {
  var rng = random.new(seed), options = ""
  for _ in 0..3 + rng.below(6) {
    var waiting = @stacks.flatten()
    rng.shuffle(edit waiting)
    called = waiting.min_by(container => container.batch) else panic("one is left")
    @serve(called)
    options.add(" --truck {called.name}")
  }

  options
}

test "the printed moves, odds and advice are the plain search's" (seed: u64) with scenarios {
  (height, layout) = samples.close_contest(seed, each(10, 11))
  stacks = samples.bay_of(height, layout).stacks
  input = samples.text_of(height, stacks)
  var yard = Yard { stacks, plain: PlainSearch { height } }
  trucks = yard.serve_some(seed)
  yard.add_odds(yard.plain.counts(yard.layout()))
  batch = 1 + Int(seed % 6)
  yard.compare_stacks(batch)
  best = best_of(yard.plain.arrival_plans(yard.layout(), batch))
  with_tool(() => {
    expect exact_lines(run_command("--arrival {batch}{trucks}", input: input).stdout) == yard.lines
    expect guide_row(run_command(trucks, input: input).stdout, batch)
      == "{best.stack + 1} {mean(best.counts)}"
  })
}

// The stack and the expected lifts in the guide's one row for this batch.
fn guide_row(output: Str, batch: Int) -> Text {
  (_, guide) = output.cut_text("best stack  expected extra lifts\n")
  var rows = List<Text>()
  for line in exact_lines(guide else "") {
    words = line.words().list()
    is_covered = match words[..words.size - 2] {
      [only] => only.to_int() == batch
      [first, "or", "later"] => first.to_int() is some(low) and low <= batch
      [first, "to", last] =>
        first.to_int() is some(low) and last.to_int() is some(high) and low <= batch <= high
      else => false
    }

    if is_covered { rows.push(words.last_items(2).join(" ")) }
  }

  rows.join("; ")
}

// The advised stack and the odds with the arrival on it, or none if it's turned away.
fn advice_in(output: Str) -> (Int, Str)? {
  (_, advice) = output.cut_text("With the arrival on stack ")
  (number, odds) = (try advice).cut('\n')
  (try number.to_int() - 1, try odds)
}

fn output_for(height: Int, stacks: [List<Container>], batch: Int) -> Text {
  printed(samples.text_of(height, stacks), [], Arrival { batch })
}

// Puts an arrival where it's advised to go, and expects a new run to print the promised odds.
// Returns false if the arrival is turned away.
fn follow_advice(height: Int, edit stacks: List<List<Container>>, batch: Int) -> Bool {
  before = output_for(height, stacks, batch)
  (at, promised) = advice_in(before) else return false
  stacks[at].push(Container { name: "new{stacks.flatten().size}", batch })
  expect output_for(height, stacks, batch).contains("\n{promised}\nNext arrival")
  true
}

test "following the advice for arrivals gives the promised odds, and stops by eleven" (seed: u64) {
  var rng = random.new(seed), stacks = List.filled(1 + rng.below(5), List<Container>())
  height = 1 + rng.below(6)
  for _ in 0..14 { _ = follow_advice(height, edit stacks, 1 + rng.below(5)) }
  expect stacks.flatten().size <= 11
}

test "a bay of ten takes one arrival, as the plain search would, and no second" (seed: u64) {
  (height, layout) = samples.close_contest(seed, 10)
  var stacks = samples.bay_of(height, layout).stacks
  var yard = Yard { stacks, plain: PlainSearch { height } }
  batch = 1 + Int(seed % 6)
  yard.add_odds(yard.plain.counts(layout))
  yard.compare_stacks(batch)
  expect exact_lines(output_for(height, stacks, batch)) == yard.lines
  expect follow_advice(height, edit stacks, batch)
  for second in 1..=7 { expect not follow_advice(height, edit stacks, second) }
}

fn Yard.restack(edit self, allowance: Int, batch: Int) {
  plans = plain_idle.best_plans(@plain.height, @layout(), allowance, batch)
  @lines.push("Idle crane: {plans[allowance].moves.size.with_noun("move", "moves")}")
  for (from, to) in plans[allowance].moves {
    top = @stacks[from].pop() else panic("the model only lifts a box that's there")
    @lines.push("move {top.name} from stack {from + 1} to stack {to + 1}")
    @stacks[to].push(top)
  }

  @lines.push("moves allowed expected extra lifts with the arrival")
  for allowed, plan in plans { @lines.push("{allowed} {mean(plan.counts)}") }
}

test "the printed idle moves, and all that follows, are the model's" (seed: u64) with scenarios {
  (height, layout) = samples.close_contest(seed, 11)
  stacks = samples.bay_of(height, layout).stacks
  input = samples.text_of(height, stacks)
  var yard = Yard { stacks, plain: PlainSearch { height } }
  trucks = yard.serve_some(seed)
  batch = 1 + Int(seed % 5)
  allowance = 1 + Int(seed % 3)
  yard.restack(allowance, batch)
  yard.add_odds(yard.plain.counts(yard.layout()))
  yard.compare_stacks(batch)
  with_tool(() => {
    output = run_command("--idle {allowance} --arrival {batch}{trucks}", input: input).stdout
    expect exact_lines(output) == yard.lines
  })
}

pub const example_bay = "# Each stack is listed from the ground up, as NAME:BATCH. "
  + "Lower batches leave first.\n"
  + small_bay

pub fn is_wrong_option(run: CommandResult, option: Str) -> Bool {
  run.exit_code == 2 and run.stdout == "" and run.stderr.contains(option)
}
