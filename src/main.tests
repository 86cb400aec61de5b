// These tests run the real main on a simulated machine.
import server/scenarios { CommandResult, run_command }

const small_bay = "height 3\nstack A:1 B:2 C:1\nstack D:1 E:3\nstack F:2\n"

fn with_tool(scene: fn()) {
  scenarios.run(main, autostart: false, files: [("bay", small_bay)], scene)
}

fn refusal(message: Str) -> CommandResult {
  CommandResult { exit_code: 1, stderr: "dig: {message}\n" }
}

test "the bay and its odds are printed, from a file or from standard input" with scenarios {
  expected = """
    Bay of 6 containers, height limit 3

    tier 3  C:1  .    .
    tier 2  B:2  E:3  .
    tier 1  A:1  D:1  F:2
    stack   1    2    3

    Expected extra lifts: 41/12 (3.417), over 12 pickup orders

    extra lifts  odds  percent
              2  1/12    8.33%  ####
              3   1/2   50.00%  ####################
              4   1/3   33.33%  ##############
              5  1/12    8.33%  ####

    Next arrival

    its batch   best stack  expected extra lifts
    1                    3  63/16 (3.938)
    2                    3  13/3 (4.333)
    3                    3  29/6 (4.833)
    4 or later           3  59/12 (4.917)

    """
  with_tool(() => {
    expect run_command("bay") == CommandResult { stdout: expected }
    expect run_command("", input: small_bay) == run_command("bay")
  })
}

test "a bad bay is refused with its reason" with scenarios {
  with_tool(() => {
    expect run_command("", input: "height 2\nstack A:1\nstack A:2")
      == refusal("line 3: two containers have the same name")
    expect run_command("", input: "stack")
      == refusal("the bay needs a height limit, such as `height 4`")
    expect run_command("", input: "height 1\nstack A:1 B:1")
      == refusal("stack 1 is above the height limit")
    expect run_command("", input: "height 2\nstack A:1 B:1") == refusal(
      "the bay is too full: if A is called first in batch 1, there's no room for the boxes above it"
    )
    expect run_command("x")
      == CommandResult { exit_code: 2, stderr: "dig: \"x\": no such file or folder\n" }
  })
}

test "the stacks are compared for an arrival" with scenarios {
  advice = """
    Next arrival, in batch 2: put it on stack 3

    stack  expected extra lifts
        2  65/12 (5.417)
        3  13/3 (4.333)

    With the arrival on stack 3
    Expected extra lifts: 13/3 (4.333), over 36 pickup orders

    extra lifts   odds  percent
              2   1/36    2.78%  ##
              3   5/18   27.78%  ############
              4  11/36   30.56%  #############
              5    1/6   16.67%  #######
              6    1/6   16.67%  #######
              7   1/18    5.56%  ###

    """
  with_tool(() => {
    expect run_command("bay --arrival 2").stdout.ends_with(advice)
    expect run_command("bay --arrival 0").exit_code == 2
  })
}

test "an arrival is turned away from a bay that's too full" with scenarios {
  with_tool(() => {
    expect run_command("-a 1", input: "height 1\nstack A:1").stdout
      .ends_with("in batch 1: use another bay (every stack is full)\n")
    expect run_command("-a 1", input: "height 2\nstack A:1").stdout
      .ends_with("in batch 1: use another bay (there might be no room to dig out A)\n")
  })
}

test "the guide covers the gaps between batches, and says which arrivals don't fit" with scenarios {
  guide = """
    its batch   best stack  expected extra lifts
    1 to 2               2  2/3 (0.667)
    3                 none  use another bay (there might be no room to dig out A)
    4 or later        none  use another bay (there might be no room to dig out A)

    """
  with_tool(() => {
    expect run_command("", input: "height 2\nstack A:3 B:3\nstack C:3").stdout.ends_with(guide)
  })
}

test "trucks are served in order, and the odds are for what's left" with scenarios {
  steps = """
    Truck for A: 2 extra lifts
      move C from stack 1 to stack 2
      move B from stack 1 to stack 3
      load A from stack 1

    Truck for D: 2 extra lifts
      move C from stack 2 to stack 3
      move E from stack 2 to stack 1
      load D from stack 2

    """
  with_tool(() => {
    rest = run_command("", input: "height 3\nstack E:3\nstack\nstack F:2 B:2 C:1").stdout
    expect run_command("bay --truck A --truck D").stdout.ends_with("{steps}\n{rest}")
    expect run_command("bay -t A -t A") == refusal("A isn't in the bay")
    expect run_command("bay -t B")
      == refusal("B is in batch 2, and an earlier batch hasn't left yet")
  })
}

test "the moves for a truck are the same whichever truck comes next" with scenarios {
  with_tool(() => {
    (first_truck, some(_)) =
      run_command("bay -t A -t C").stdout.cut_text("Truck for C") else panic("C is served")
    expect run_command("bay -t A -t D").stdout.starts_with(first_truck)
  })
}
