// Where an arrival is advised to go, and when it's turned away.
import random
import server/scenarios { CommandResult, run_command }
import ../arrival { Arrival }
import ../bay { Container }
import ../main { is_wrong_option, printed, with_tool }
import ../samples

// The advised stack and the odds with the arrival on it, or none if it's turned away.
fn advice_in(output: Str) -> (Int, Str)? {
  (_, advice) = output.cut_text("With the arrival on stack ")
  (number, odds) = (try advice).cut('\n')
  (try number.to_int() - 1, try odds)
}

pub fn output_for(height: Int, stacks: [List<Container>], batch: Int) -> Text {
  printed(samples.text_of(height, stacks), [], Arrival { batch })
}

// Puts an arrival where it's advised to go, and expects a new run to print the promised odds.
// Returns false if the arrival is turned away.
pub fn follow_advice(height: Int, edit stacks: List<List<Container>>, batch: Int) -> Bool {
  before = output_for(height, stacks, batch)
  (at, promised) = advice_in(before) else return false
  stacks[at].push(Container { name: "new{stacks.flatten().size}", batch })
  expect output_for(height, stacks, batch).contains("\n{promised}\nNext arrival")
  true
}

test "the stacks are compared for an arrival" with scenarios {
  advice = """
    Next arrival, in batch 2: put it on stack 3

    stack  expected extra lifts
        2  65/12 (5.417)
        3  13/3 (4.333)

    With the arrival on stack 3
    Expected extra lifts: 13/3 (4.333), over 36 pickup orders

    extra lifts   odds  percent
              2   1/36    2.78%  ##
              3   5/18   27.78%  ############
              4  11/36   30.56%  #############
              5    1/6   16.67%  #######
              6    1/6   16.67%  #######
              7   1/18    5.56%  ###

    """
  with_tool(() => {
    expect run_command("bay --arrival 2").stdout.ends_with(advice)
    expect is_wrong_option(run_command("bay --arrival 0"), "--arrival")
  })
}

test "an arrival is turned away from a bay that's too full" with scenarios {
  with_tool(() => {
    expect run_command("-a 1", input: "height 1\nstack A:1").stdout
      .ends_with("in batch 1: use another bay (every stack is full)\n")
    expect run_command("-a 1", input: "height 2\nstack A:1").stdout
      .ends_with("in batch 1: use another bay (there might be no room to dig out A)\n")
  })
}

test "the guide covers the gaps between batches, and says which arrivals don't fit" with scenarios {
  guide = """
    its batch   best stack  expected extra lifts
    1 to 2               2  2/3 (0.667)
    3                 none  use another bay (there might be no room to dig out A)
    4 or later        none  use another bay (there might be no room to dig out A)

    """
  with_tool(() => {
    expect run_command("", input: "height 2\nstack A:3 B:3\nstack C:3").stdout.ends_with(guide)
  })
}

test "each batch that's turned away has its own row in the guide" with scenarios {
  input = "height 3\nstack A:3 B:5\nstack C:7 D:5\n"
  expected = """
    Bay of 4 containers, height limit 3

    tier 2  B:5  D:5
    tier 1  A:3  C:7
    stack   1    2

    Expected extra lifts: 3/2 (1.500), over 2 pickup orders

    extra lifts  odds  percent
              1   1/2   50.00%  ####################
              2   1/2   50.00%  ####################

    Next arrival

    its batch   best stack  expected extra lifts
    1 to 2               1  3/2 (1.500)
    3                 none  use another bay (there might be no room to dig out A)
    4                 none  use another bay (there might be no room to dig out A)
    5                 none  use another bay (there might be no room to dig out A)
    6                 none  use another bay (there might be no room to dig out A)
    7                 none  use another bay (there might be no room to dig out A)
    8 or later        none  use another bay (there might be no room to dig out A)

    """
  with_tool(() => {
    expect run_command("", input: input) == CommandResult { stdout: expected }
  })
}

test "of two empty stacks beside a tall one, the arrival gets the first" with scenarios {
  input = "height 8\nstack A:1 B:1 C:1 D:1 E:1 F:1 G:1 H:1\nstack\nstack\n"
  expected = """
    Bay of 8 containers, height limit 8

    tier 8  H:1  .  .
    tier 7  G:1  .  .
    tier 6  F:1  .  .
    tier 5  E:1  .  .
    tier 4  D:1  .  .
    tier 3  C:1  .  .
    tier 2  B:1  .  .
    tier 1  A:1  .  .
    stack   1    2  3

    Expected extra lifts: 303481/40320 (7.527), over 40,320 pickup orders

    extra lifts        odds  percent
              0     1/40320   <0.01%  #
              1      1/1440    0.07%  #
              2     23/2880    0.80%  #
              3      19/576    3.30%  ##
              4    121/1680    7.20%  ###
              5    853/8064   10.58%  #####
              6    827/5760   14.36%  ######
              7  6161/40320   15.28%  #######
              8  5807/40320   14.40%  ######
              9  4961/40320   12.30%  #####
             10  3719/40320    9.22%  ####
             11  2437/40320    6.04%  ###
             12   481/13440    3.58%  ##
             13     39/2240    1.74%  #
             14   319/40320    0.79%  #
             15       1/384    0.26%  #
             16      3/4480    0.07%  #

    Next arrival, in batch 2: put it on stack 2

    stack  expected extra lifts
        2  303481/40320 (7.527)
        3  303481/40320 (7.527)

    With the arrival on stack 2
    Expected extra lifts: 303481/40320 (7.527), over 40,320 pickup orders

    extra lifts        odds  percent
              0     1/40320   <0.01%  #
              1      1/1440    0.07%  #
              2     23/2880    0.80%  #
              3      19/576    3.30%  ##
              4    121/1680    7.20%  ###
              5    853/8064   10.58%  #####
              6    827/5760   14.36%  ######
              7  6161/40320   15.28%  #######
              8  5807/40320   14.40%  ######
              9  4961/40320   12.30%  #####
             10  3719/40320    9.22%  ####
             11  2437/40320    6.04%  ###
             12   481/13440    3.58%  ##
             13     39/2240    1.74%  #
             14   319/40320    0.79%  #
             15       1/384    0.26%  #
             16      3/4480    0.07%  #

    """
  with_tool(() => {
    expect run_command("--arrival 2", input: input) == CommandResult { stdout: expected }
  })
}

test "following the advice for arrivals gives the promised odds, and stops by eleven" (seed: u64) {
  var rng = random.new(seed), stacks = List.filled(1 + rng.below(5), List<Container>())
  height = 1 + rng.below(6)
  for _ in 0..14 { _ = follow_advice(height, edit stacks, 1 + rng.below(5)) }
  expect stacks.flatten().size <= 11
}
