// The limit of eleven containers.
import server/scenarios { CommandResult, run_command }
import ../bay_file
import ../main {
  bay_of_eleven, drawing_of_eleven, guide_of_eleven, no_twelfth, odds_of_eleven, refusal, with_tool,
}

test "a bay of eleven gets its odds, and takes no arrival" with scenarios {
  start = "{drawing_of_eleven}\n{odds_of_eleven}\n"
  with_tool(() => {
    expect run_command("", input: bay_of_eleven)
      == CommandResult { stdout: start + guide_of_eleven }
    expect run_command("--arrival 1", input: bay_of_eleven)
      == CommandResult { stdout: "{start}Next arrival, in batch 1: {no_twelfth}\n" }
  })
}

test "the bay of eleven is where the advice for a bay of ten leads" with scenarios {
  with_tool(() => {
    expect run_command("--arrival 2", input: bay_of_eleven.replace(" K:2", "")).stdout
      .ends_with("With the arrival on stack 3\n{odds_of_eleven}")
  })
}

test "once one of the eleven has gone, an arrival gets advice" with scenarios {
  rest = """
    Truck for A: 2 extra lifts
      move C from stack 1 to stack 4
      move B from stack 1 to stack 3
      load A from stack 1

    Bay of 10 containers, height limit 4

    tier 4  .  .    B:2  .
    tier 3  .  F:3  K:2  C:3
    tier 2  .  E:1  H:2  J:2
    tier 1  .  D:2  G:3  I:1
    stack   1  2    3    4

    Expected extra lifts: 271/60 (4.517), over 1,440 pickup orders

    extra lifts  odds  percent
              3   1/8   12.50%  #####
              4  5/12   41.67%  #################
              5  3/10   30.00%  ############
              6  2/15   13.33%  ######
              7  1/40    2.50%  #

    Next arrival, in batch 3: put it on stack 1

    stack  expected extra lifts
        1  51/10 (5.100)
        2  61/10 (6.100)
        4  61/10 (6.100)

    With the arrival on stack 1
    Expected extra lifts: 51/10 (5.100), over 5,760 pickup orders

    extra lifts   odds  percent
              3   1/18    5.56%  ###
              4    1/4   25.00%  ##########
              5  16/45   35.56%  ###############
              6   7/30   23.33%  ##########
              7   4/45    8.89%  ####
              8   1/60    1.67%  #

    """
  with_tool(() => {
    expect run_command("--truck A --arrival 3", input: bay_of_eleven)
      == CommandResult { stdout: "{drawing_of_eleven}\n{rest}" }
  })
}

test "a twelfth container is refused, whatever trucks are given" with scenarios {
  with_tool(() => {
    expect run_command(each("", "--truck L", "-t A -t E"), input: "{bay_of_eleven} L:1\n")
      == refusal("line 5: a bay can have at most 11 containers")
  })
}

test "having eleven is the reason, even if every stack is full" with scenarios {
  input = "height 11\nstack K:11 J:10 I:9 H:8 G:7 F:6 E:5 D:4 C:3 B:2 A:1\n"
  expected = """
    Bay of 11 containers, height limit 11

    tier 11  A:1
    tier 10  B:2
    tier 9   C:3
    tier 8   D:4
    tier 7   E:5
    tier 6   F:6
    tier 5   G:7
    tier 4   H:8
    tier 3   I:9
    tier 2   J:10
    tier 1   K:11
    stack    1

    Expected extra lifts: 0, over 1 pickup order

    extra lifts  odds  percent
              0     1  100.00%  ########################################

    Next arrival, in batch 2: {no_twelfth}

    """
  with_tool(() => {
    expect run_command("--arrival 2", input: input) == CommandResult { stdout: expected }
  })
}

test "having eleven is the reason, even if the arrival could trap a container" with scenarios {
  // The one free slot is needed to dig out A.
  input = "height 4\nstack C:4 D:3 A:1 B:2\nstack E:8 F:7 G:6 H:5\nstack I:11 J:10 K:9\n"
  expect bay_file.parse(input).trapped_by(2)?.name == "A"
  with_tool(() => {
    expect run_command("-a 2", input: input).stdout.ends_with("in batch 2: {no_twelfth}\n")
  })
}

test "a bay of eleven that's too full is refused, even for a truck that would clear it"
    with scenarios {
  input = "height 4\nstack B:3 A:1 C:1 D:1\nstack E:3 F:3 G:2 H:2\nstack I:3 J:3 K:2\n"
  with_tool(() => {
    expect run_command("--truck D", input: input) == refusal(
      "the bay is too full: if A is called first in batch 1, there's no room for the boxes above it"
    )
  })
}
