// The moves that --idle advises, and how they fit in with trucks and arrivals.
import server/scenarios { CommandResult, run_command }
import ../main { bay_of_eleven, drawing_of_eleven, no_twelfth, small_bay, with_tool }

test "idle moves are listed, and the odds and the advice are for the bay that they leave"
    with scenarios {
  expected = """
    Bay of 6 containers, height limit 3

    tier 3  C:1  .    .
    tier 2  B:2  E:3  .
    tier 1  A:1  D:1  F:2
    stack   1    2    3

    Idle crane: 3 moves
      move C from stack 1 to stack 2
      move B from stack 1 to stack 3
      move C from stack 2 to stack 3

    moves allowed  expected extra lifts
                0  41/12 (3.417)
                1  35/12 (2.917)
                2  29/12 (2.417)
                3  2

    Bay of 6 containers, height limit 3

    tier 3  .    .    C:1
    tier 2  .    E:3  B:2
    tier 1  A:1  D:1  F:2
    stack   1    2    3

    Expected extra lifts: 2, over 12 pickup orders

    extra lifts  odds  percent
              1   1/4   25.00%  ##########
              2   1/2   50.00%  ####################
              3   1/4   25.00%  ##########

    Next arrival

    its batch   best stack  expected extra lifts
    1                    1  65/24 (2.708)
    2                    1  67/18 (3.722)
    3                    1  23/6 (3.833)
    4 or later           1  23/6 (3.833)

    """
  with_tool(() => {
    expect run_command("--idle 3", input: small_bay) == CommandResult { stdout: expected }
  })
}

test "an idle move that gains nothing by itself can open the way for another" with scenarios {
  input = "height 3\nstack A:1\nstack B:1\nstack C:3 D:1 E:3\n"
  expected = """
    Bay of 5 containers, height limit 3

    tier 3  .    .    E:3
    tier 2  .    .    D:1
    tier 1  A:1  B:1  C:3
    stack   1    2    3

    Idle crane: 2 moves
      move A from stack 1 to stack 2
      move E from stack 3 to stack 1

    moves allowed  expected extra lifts
                0  17/12 (1.417)
                1  17/12 (1.417)
                2  1/2 (0.500)

    Bay of 5 containers, height limit 3

    tier 2  .    A:1  D:1
    tier 1  E:3  B:1  C:3
    stack   1    2    3

    Expected extra lifts: 1/2 (0.500), over 12 pickup orders

    extra lifts  odds  percent
              0   1/2   50.00%  ####################
              1   1/2   50.00%  ####################

    Next arrival

    its batch   best stack  expected extra lifts
    1                    1  5/8 (0.625)
    2                    1  1/2 (0.500)
    3                    1  1
    4 or later           1  3/2 (1.500)

    """
  with_tool(() => {
    expect run_command("--idle 2", input: input) == CommandResult { stdout: expected }
  })
}

test "the bay isn't drawn again if no idle move helps" with scenarios {
  input = "height 3\nstack A:2 B:3 C:2\nstack D:1\nstack E:1 F:1\n"
  expected = """
    Bay of 6 containers, height limit 3

    tier 3  C:2  .    .
    tier 2  B:3  .    F:1
    tier 1  A:2  D:1  E:1
    stack   1    2    3

    Idle crane: 0 moves

    moves allowed  expected extra lifts
                0  13/6 (2.167)
                1  13/6 (2.167)
                2  13/6 (2.167)

    Expected extra lifts: 13/6 (2.167), over 12 pickup orders

    extra lifts  odds  percent
              1   1/4   25.00%  ##########
              2  5/12   41.67%  #################
              3   1/4   25.00%  ##########
              4  1/12    8.33%  ####

    Next arrival

    its batch   best stack  expected extra lifts
    1                    2  3
    2                    2  4
    3                    2  23/6 (3.833)
    4 or later           2  23/6 (3.833)

    """
  with_tool(() => {
    expect run_command("--idle 2", input: input) == CommandResult { stdout: expected }
  })
}

test "of two idle plans with as many moves and expected lifts, the milder worst case wins"
    with scenarios {
  input = "height 4\nstack A:1 B:3\nstack C:2 D:1\nstack E:1 F:3\n"
  expected = """
    Bay of 6 containers, height limit 4

    tier 2  B:3  D:1  F:3
    tier 1  A:1  C:2  E:1
    stack   1    2    3

    Idle crane: 2 moves
      move B from stack 1 to stack 2
      move A from stack 1 to stack 3

    moves allowed  expected extra lifts
                0  19/6 (3.167)
                1  19/6 (3.167)
                2  35/12 (2.917)

    Bay of 6 containers, height limit 4

    tier 3  .  B:3  A:1
    tier 2  .  D:1  F:3
    tier 1  .  C:2  E:1
    stack   1  2    3

    Expected extra lifts: 35/12 (2.917), over 12 pickup orders

    extra lifts  odds  percent
              2   1/3   33.33%  ##############
              3  5/12   41.67%  #################
              4   1/4   25.00%  ##########

    Next arrival

    its batch   best stack  expected extra lifts
    1                    1  185/48 (3.854)
    2                    1  101/24 (4.208)
    3                    1  7/2 (3.500)
    4 or later           1  35/12 (2.917)

    """
  with_tool(() => {
    expect run_command("--idle 2", input: input) == CommandResult { stdout: expected }
  })
}

test "stacks keep their numbers when there are empty ones to spare" with scenarios {
  input = "height 3\nstack\nstack\nstack A:1 B:1 C:2\nstack\nstack\nstack\nstack\n"
    + "stack D:1 E:3\nstack\nstack\nstack\n"
  expected = """
    Bay of 5 containers, height limit 3

    tier 3  .  .  C:2  .  .  .  .  .    .  .   .
    tier 2  .  .  B:1  .  .  .  .  E:3  .  .   .
    tier 1  .  .  A:1  .  .  .  .  D:1  .  .   .
    stack   1  2  3    4  5  6  7  8    9  10  11

    Idle crane: 3 moves
      move C from stack 3 to stack 1
      move B from stack 3 to stack 1
      move E from stack 8 to stack 2

    moves allowed  expected extra lifts with the arrival
                0  5/2 (2.500)
                1  3/2 (1.500)
                2  1/2 (0.500)
                3  0

    Bay of 5 containers, height limit 3

    tier 2  B:1  .    .    .  .  .  .  .    .  .   .
    tier 1  C:2  E:3  A:1  .  .  .  .  D:1  .  .   .
    stack   1    2    3    4  5  6  7  8    9  10  11

    Expected extra lifts: 0, over 6 pickup orders

    extra lifts  odds  percent
              0     1  100.00%  ########################################

    Next arrival, in batch 2: put it on stack 2

    stack  expected extra lifts
        1  1
        2  0
        3  1
        4  0
        5  0
        6  0
        7  0
        8  1
        9  0
       10  0
       11  0

    With the arrival on stack 2
    Expected extra lifts: 0, over 12 pickup orders

    extra lifts  odds  percent
              0     1  100.00%  ########################################

    """
  with_tool(() => {
    expect run_command("--idle 3 --arrival 2", input: input) == CommandResult { stdout: expected }
  })
}

test "after a truck, the bay is drawn again once, with or without an idle move" with scenarios {
  with_tool(() => {
    (options, moves) = each(("-t A -i 1", "1 move"), ("-i 1 -t A -t C -t D -t B", "0 moves"))
    (before, some(after)) = run_command("bay {options}").stdout.cut_text("Idle crane: {moves}\n")
      else panic("the section is there")
    expect before.count("Bay of") == 1 and after.count("Bay of") == 1
    expect before.contains("Truck for") and not after.contains("Truck for")
  })
}

test "idle time doesn't change a refusal" with scenarios {
  with_tool(() => {
    (options, input) = each(("", "height 2\nstack A:1 B:1"), ("-t B", small_bay), ("", "stack"))
    refused = run_command(options, input: input)
    expect refused.exit_code == 1 and run_command("--idle 5 {options}", input: input) == refused
  })
}

test "idle moves prepare for the arrival" with scenarios {
  input = "height 3\nstack A:1 B:3\nstack C:3 D:3\nstack E:2 F:3\n"
  expected = """
    Bay of 6 containers, height limit 3

    tier 2  B:3  D:3  F:3
    tier 1  A:1  C:3  E:2
    stack   1    2    3

    Idle crane: 2 moves
      move B from stack 1 to stack 2
      move A from stack 1 to stack 3

    moves allowed  expected extra lifts with the arrival
                0  581/120 (4.842)
                1  461/120 (3.842)
                2  341/120 (2.842)

    Bay of 6 containers, height limit 3

    tier 3  .  B:3  A:1
    tier 2  .  D:3  F:3
    tier 1  .  C:3  E:2
    stack   1  2    3

    Expected extra lifts: 55/24 (2.292), over 24 pickup orders

    extra lifts  odds  percent
              1   1/6   16.67%  #######
              2   1/2   50.00%  ####################
              3  5/24   20.83%  #########
              4   1/8   12.50%  #####

    Next arrival, in batch 3: put it on stack 1

    stack  expected extra lifts
        1  341/120 (2.842)

    With the arrival on stack 1
    Expected extra lifts: 341/120 (2.842), over 120 pickup orders

    extra lifts    odds  percent
              1    1/12    8.33%  ####
              2     1/3   33.33%  ##############
              3   19/60   31.67%  #############
              4  23/120   19.17%  ########
              5    3/40    7.50%  ###

    """
  with_tool(() => {
    expect run_command("--idle 2 --arrival 3", input: input) == CommandResult { stdout: expected }
  })
}

test "the crane stays still, and an arrival is turned away, if every stack is full" with scenarios {
  input = "height 2\nstack A:3 B:1\nstack C:4 D:2\n"
  expected = """
    Bay of 4 containers, height limit 2

    tier 2  B:1  D:2
    tier 1  A:3  C:4
    stack   1    2

    Idle crane: 0 moves

    moves allowed  expected extra lifts
                0  0
                1  0

    Expected extra lifts: 0, over 1 pickup order

    extra lifts  odds  percent
              0     1  100.00%  ########################################

    Next arrival, in batch 1: use another bay (every stack is full)

    """
  with_tool(() => {
    expect run_command("--idle 1 --arrival 1", input: input) == CommandResult { stdout: expected }
  })
}

test "idle moves don't prepare for an arrival that could trap a container" with scenarios {
  input = "height 3\nstack A:1 B:3 C:2\nstack D:4 E:2\nstack F:3 G:4\n"
  with_tool(() => {
    (start, _) = run_command("-i 3", input: input).stdout.cut_text("Next arrival")
    expect run_command("-i 3 -a 2", input: input).stdout
      == "{start}Next arrival, in batch 2: use another bay (there might be no room to dig out A)\n"
  })
}

test "idle moves don't prepare for an arrival that a bay of eleven turns away" with scenarios {
  expected = """
    {drawing_of_eleven}
    Idle crane: 4 moves
      move J from stack 4 to stack 3
      move I from stack 4 to stack 2
      move C from stack 1 to stack 4
      move B from stack 1 to stack 4

    moves allowed  expected extra lifts
                0  278/45 (6.178)
                1  2861/480 (5.960)
                2  311/60 (5.183)
                3  251/60 (4.183)
                4  313/90 (3.478)

    Bay of 11 containers, height limit 4

    tier 4  .    I:1  J:2  .
    tier 3  .    F:3  K:2  .
    tier 2  .    E:1  H:2  B:2
    tier 1  A:1  D:2  G:3  C:3
    stack   1    2    3    4

    Expected extra lifts: 313/90 (3.478), over 4,320 pickup orders

    extra lifts      odds  percent
              1      1/18    5.56%  ###
              2       2/9   22.22%  #########
              3    47/180   26.11%  ###########
              4   109/480   22.71%  ##########
              5  209/1440   14.51%  ######
              6    31/480    6.46%  ###
              7   31/1440    2.15%  #
              8     1/360    0.28%  #

    Next arrival, in batch 2: {no_twelfth}

    """
  with_tool(() => {
    expect run_command("--idle 4 --arrival 2", input: bay_of_eleven)
      == CommandResult { stdout: expected }
  })
}

test "the truck comes first, then the idle moves, and then the arrival" with scenarios {
  expected = """
    {drawing_of_eleven}
    Truck for E: 1 extra lift
      move F from stack 2 to stack 3
      load E from stack 2

    Idle crane: 5 moves
      move J from stack 4 to stack 2
      move I from stack 4 to stack 2
      move C from stack 1 to stack 4
      move F from stack 3 to stack 4
      move B from stack 1 to stack 4

    moves allowed  expected extra lifts with the arrival
                0  51/8 (6.375)
                1  23/4 (5.750)
                2  43/8 (5.375)
                3  427/120 (3.558)
                4  307/120 (2.558)
                5  2

    Bay of 10 containers, height limit 4

    tier 3  .    I:1  K:2  B:2
    tier 2  .    J:2  H:2  F:3
    tier 1  A:1  D:2  G:3  C:3
    stack   1    2    3    4

    Expected extra lifts: 3/2 (1.500), over 1,440 pickup orders

    extra lifts  odds  percent
              0   1/8   12.50%  #####
              1   3/8   37.50%  ###############
              2   3/8   37.50%  ###############
              3   1/8   12.50%  #####

    Next arrival, in batch 2: put it on stack 4

    stack  expected extra lifts
        1  3
        2  57/20 (2.850)
        3  23/10 (2.300)
        4  2

    With the arrival on stack 4
    Expected extra lifts: 2, over 8,640 pickup orders

    extra lifts  odds  percent
              0  1/16    6.25%  ###
              1   1/4   25.00%  ##########
              2   3/8   37.50%  ###############
              3   1/4   25.00%  ##########
              4  1/16    6.25%  ###

    """
  options = each("--idle 5 --truck E --arrival 2", "-a 2 -t E -i 5")
  with_tool(() => {
    expect run_command(options, input: bay_of_eleven) == CommandResult { stdout: expected }
  })
}
