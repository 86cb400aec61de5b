// What --save writes, and when it writes nothing.
import random
import server/scenarios { CommandResult, read_file, run_command, write_file }
import ../main {
  example_bay, guide_of_eleven, is_wrong_option, no_twelfth, printed, refusal, small_bay, with_tool,
}
import ../samples

// A crane that knows only what's printed. Its containers are spelled as in a file.
type Crane { height: Int, stacks: List<List<Text>> }

fn Crane.follow(edit self, output: Str, coming: Str) {
  for line in output.lines() {
    match line.words().list() {
      ["move", name, "from", "stack", from, "to", "stack", to] => @set_down(@lift(name, from), to)
      ["load", name, "from", "stack", from] => _ = @lift(name, from)
      [.., "put", "it", "on", "stack", to] => @set_down(coming, to)
      else => {}
    }
  }
}

fn Crane.lift(edit self, name: Str, from: Str) -> Text {
  top = @stacks[stack_index(from)].pop() else panic("the stack is empty")
  expect top.starts_with("{name}:")
  top
}

fn Crane.set_down(edit self, container: Str, to: Str) {
  edit stack = @stacks[stack_index(to)]
  expect stack.size < @height
  stack.push(container)
}

fn stack_index(printed: Str) -> Int { (printed.to_int() else panic("it's a number")) - 1 }

fn Crane.file(self) -> Text {
  "height {@height}\n" + @stacks.map(stack => "{(["stack"] + stack).join(" ")}\n").join("")
}

// The options for up to two trucks that may come next.
fn Crane.some_trucks(self, edit rng: random.Rng) -> Text {
  var waiting = @stacks.flatten()
  rng.shuffle(edit waiting)
  waiting.sort_by(container => container.cut(':').1?.to_int() else panic("it has a batch"))
  waiting.first_items(rng.below(3)).map(container => " -t {container.cut(':').0}").join("")
}

test "each run can begin with the bay that the last one saved" with scenarios {
  first = """
    Bay of 6 containers, height limit 3

    tier 3  C:1  .    .
    tier 2  B:2  E:3  .
    tier 1  A:1  D:1  F:2
    stack   1    2    3

    Idle crane: 2 moves
      move E from stack 2 to stack 3
      move D from stack 2 to stack 3

    moves allowed  expected extra lifts with the arrival
                0  29/6 (4.833)
                1  53/12 (4.417)
                2  35/12 (2.917)

    Bay of 6 containers, height limit 3

    tier 3  C:1  .  D:1
    tier 2  B:2  .  E:3
    tier 1  A:1  .  F:2
    stack   1    2  3

    Expected extra lifts: 17/6 (2.833), over 12 pickup orders

    extra lifts  odds  percent
              2   1/2   50.00%  ####################
              3   1/6   16.67%  #######
              4   1/3   33.33%  ##############

    Next arrival, in batch 3: put it on stack 2

    stack  expected extra lifts
        2  35/12 (2.917)

    With the arrival on stack 2
    Expected extra lifts: 35/12 (2.917), over 24 pickup orders

    extra lifts  odds  percent
              2   1/2   50.00%  ####################
              3   1/6   16.67%  #######
              4   1/4   25.00%  ##########
              5  1/12    8.33%  ####

    """
  second = """
    Bay of 7 containers, height limit 3

    tier 3  C:1  .    D:1
    tier 2  B:2  .    E:3
    tier 1  A:1  G:3  F:2
    stack   1    2    3

    Truck for C: 0 extra lifts
      load C from stack 1

    Truck for D: 0 extra lifts
      load D from stack 3

    Bay of 5 containers, height limit 3

    tier 2  B:2  .    E:3
    tier 1  A:1  G:3  F:2
    stack   1    2    3

    Expected extra lifts: 2, over 4 pickup orders

    extra lifts  odds  percent
              2     1  100.00%  ########################################

    Next arrival

    its batch   best stack  expected extra lifts
    1                    3  2
    2                    2  31/12 (2.583)
    3                    2  5/2 (2.500)
    4 or later           2  3

    """
  third = """
    Bay of 5 containers, height limit 3

    tier 2  B:2  .    E:3
    tier 1  A:1  G:3  F:2
    stack   1    2    3

    Expected extra lifts: 2, over 4 pickup orders

    extra lifts  odds  percent
              2     1  100.00%  ########################################

    Next arrival, in batch 2: put it on stack 2

    stack  expected extra lifts
        1  43/12 (3.583)
        2  31/12 (2.583)
        3  8/3 (2.667)

    With the arrival on stack 2
    Expected extra lifts: 31/12 (2.583), over 12 pickup orders

    extra lifts  odds  percent
              2   1/2   50.00%  ####################
              3  5/12   41.67%  #################
              4  1/12    8.33%  ####

    """
  with_tool(() => {
    write_file("example.bay", example_bay)
    expect run_command("example.bay --idle 2 --arrival G:3 --save example.bay")
      == CommandResult { stdout: first }
    expect run_command("example.bay -t C -t D -s left.bay") == CommandResult { stdout: second }
    expect run_command("left.bay --arrival H:2") == CommandResult { stdout: third }
    expect read_file("example.bay") == "height 3\nstack A:1 B:2 C:1\nstack G:3\nstack F:2 E:3 D:1\n"
    expect read_file("left.bay") == "height 3\nstack A:1 B:2\nstack G:3\nstack F:2 E:3\n"
  })
}

test "a name is saved with Й as one character, and later runs know it" with scenarios {
  first = """
    Bay of 2 containers, height limit 2

    tier 2  Б:2  .
    tier 1  Й:1  .
    stack   1    2

    Truck for Й: 1 extra lift
      move Б from stack 1 to stack 2
      load Й from stack 1

    Bay of 1 container, height limit 2

    tier 1  .  Б:2
    stack   1  2

    Expected extra lifts: 0, over 1 pickup order

    extra lifts  odds  percent
              0     1  100.00%  ########################################

    Next arrival, in batch 3: put it on stack 1

    stack  expected extra lifts
        1  0
        2  1

    With the arrival on stack 1
    Expected extra lifts: 0, over 1 pickup order

    extra lifts  odds  percent
              0     1  100.00%  ########################################

    """
  last = """
    Bay of 2 containers, height limit 2

    tier 1  Й:3  Б:2
    stack   1    2

    Truck for Б: 0 extra lifts
      load Б from stack 2

    Truck for Й: 0 extra lifts
      load Й from stack 1

    Bay of 0 containers, height limit 2

    stack  1  2

    Expected extra lifts: 0, over 1 pickup order

    extra lifts  odds  percent
              0     1  100.00%  ########################################

    Next arrival

    its batch   best stack  expected extra lifts
    1 or later           1  0

    """
  saved = "height 2\nstack Й:3\nstack Б:2\n"
  with_tool(() => {
    write_file("yard.bay", "stack И\u{306}:1 Б:2\r\nstack\r\nheight 2\r\n")
    expect run_command("yard.bay -t Й -a И\u{306}:3 -s left.bay") == CommandResult { stdout: first }
    expect read_file("left.bay") == saved
    expect run_command("left.bay -t Б -a Й:1 -s left.bay")
      == refusal("Й is already in the bay, and the arrival can't have the same name")
    expect read_file("left.bay") == saved
    expect run_command("left.bay -t Б -t Й") == CommandResult { stdout: last }
  })
}

test "run after run, the saved bay is what the printed advice leaves" (seed: u64) with scenarios {
  var rng = random.new(seed)
  (height, layout) = samples.random_layout(seed, 3 + rng.below(9))
  bay = samples.bay_of(height, layout + List.filled(rng.below(2), List<Int>())) catch _ { return }
  stacks = bay.stacks.map(stack => stack.map(container => "{container.name}:{container.batch}"))
  var crane = Crane { height, stacks }
  with_tool(() => {
    write_file("bay", crane.file())
    for run in 0..5 {
      coming = "new{run}:{1 + rng.below(6)}"
      var options = crane.some_trucks(edit rng)
      if rng.below(2) == 0 { options.add(" -i {1 + rng.below(3)}") }
      if rng.below(4) > 0 { options.add(" -a {coming}") }
      unsaved = run_command("bay{options}")
      expect read_file("bay") == crane.file()
      expect run_command("bay{options} -s bay") == CommandResult { stdout: unsaved.stdout }
      crane.follow(unsaved.stdout, coming)
      expect read_file("bay") == crane.file()
    }
  })
}

test "an arrival that's turned away isn't saved, and a refused run saves nothing" with scenarios {
  input =
    "height 4\nstack A:1 B:2 C:3\nstack D:2 E:1 F:3\nstack\nstack G:3 H:2 K:2\nstack I:1 J:2\n"
  start = """
    Bay of 11 containers, height limit 4

    tier 3  C:3  F:3  .  K:2  .
    tier 2  B:2  E:1  .  H:2  J:2
    tier 1  A:1  D:2  .  G:3  I:1
    stack   1    2    3  4    5

    Expected extra lifts: 14/3 (4.667), over 4,320 pickup orders

    extra lifts  odds  percent
              4  5/12   41.67%  #################
              5   1/2   50.00%  ####################
              6  1/12    8.33%  ####

    """
  with_tool(() => {
    expect run_command("--arrival L:2 --save full.bay", input: input)
      == CommandResult { stdout: "{start}\nNext arrival, in batch 2: {no_twelfth}\n" }
    expect run_command("full.bay --truck E --truck B --save full.bay")
      == refusal("B is in batch 2, and an earlier batch hasn't left yet")
    unnamed = run_command("full.bay --truck E --arrival 2 --save full.bay")
    expect is_wrong_option(unnamed, "NAME:BATCH")
    expect run_command("full.bay") == CommandResult { stdout: "{start}\n{guide_of_eleven}" }
    expect read_file("full.bay") == input
  })
}

test "no advice is printed if the bay can't be saved" with scenarios {
  path = each("example.bay/left.bay", "nowhere/left.bay", "folder")
  with_tool(() => {
    write_file("example.bay", example_bay)
    write_file("folder/other", "")
    failed = run_command("example.bay --truck C --save {path}")
    expect failed.exit_code == 2 and failed.stdout == "" and failed.stderr.contains(path)
    expect read_file("example.bay") == example_bay
  })
}

test "a run that fails leaves the file as it was, or missing" with scenarios {
  (options, code) = each(
    ("bay -t C -t C", 1),
    ("bay -t C -a A:1", 1),
    ("", 1),
    ("bay -t C -i 6", 2),
    ("bay -t C -a 'G H:1'", 2),
    ("bay -t C -a 1", 2),
    ("missing", 2),
  )
  with_tool(() => {
    for path in ["bay", "new"] { expect run_command("{options} -s {path}").exit_code == code }
    expect read_file("bay") == small_bay and read_file("new") is none
  })
}
