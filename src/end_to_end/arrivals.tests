// Where an arrival is advised to go, and when it's turned away.
import random
import server/scenarios { run_command }
import ../arrival { Arrival }
import ../bay { Container }
import ../main { is_wrong_option, printed, with_tool }
import ../samples

// The advised stack and the odds with the arrival on it, or none if it's turned away.
fn advice_in(output: Str) -> (Int, Str)? {
  (_, advice) = output.cut_text("With the arrival on stack ")
  (number, odds) = (try advice).cut('\n')
  (try number.to_int() - 1, try odds)
}

pub fn output_for(height: Int, stacks: [List<Container>], batch: Int) -> Text {
  printed(samples.text_of(height, stacks), [], Arrival { batch })
}

// Puts an arrival where it's advised to go, and expects a new run to print the promised odds.
// Returns false if the arrival is turned away.
pub fn follow_advice(height: Int, edit stacks: List<List<Container>>, batch: Int) -> Bool {
  before = output_for(height, stacks, batch)
  (at, promised) = advice_in(before) else return false
  stacks[at].push(Container { name: "new{stacks.flatten().size}", batch })
  expect output_for(height, stacks, batch).contains("\n{promised}\nNext arrival")
  true
}

test "the stacks are compared for an arrival" with scenarios {
  advice = """
    Next arrival, in batch 2: put it on stack 3

    stack  expected extra lifts
        2  65/12 (5.417)
        3  13/3 (4.333)

    With the arrival on stack 3
    Expected extra lifts: 13/3 (4.333), over 36 pickup orders

    extra lifts   odds  percent
              2   1/36    2.78%  ##
              3   5/18   27.78%  ############
              4  11/36   30.56%  #############
              5    1/6   16.67%  #######
              6    1/6   16.67%  #######
              7   1/18    5.56%  ###

    """
  with_tool(() => {
    expect run_command("bay --arrival 2").stdout.ends_with(advice)
    expect is_wrong_option(run_command("bay --arrival 0"), "--arrival")
  })
}

test "an arrival is turned away from a bay that's too full" with scenarios {
  with_tool(() => {
    expect run_command("-a 1", input: "height 1\nstack A:1").stdout
      .ends_with("in batch 1: use another bay (every stack is full)\n")
    expect run_command("-a 1", input: "height 2\nstack A:1").stdout
      .ends_with("in batch 1: use another bay (there might be no room to dig out A)\n")
  })
}

test "the guide covers the gaps between batches, and says which arrivals don't fit" with scenarios {
  guide = """
    its batch   best stack  expected extra lifts
    1 to 2               2  2/3 (0.667)
    3                 none  use another bay (there might be no room to dig out A)
    4 or later        none  use another bay (there might be no room to dig out A)

    """
  with_tool(() => {
    expect run_command("", input: "height 2\nstack A:3 B:3\nstack C:3").stdout.ends_with(guide)
  })
}

test "following the advice for arrivals gives the promised odds, and stops by eleven" (seed: u64) {
  var rng = random.new(seed), stacks = List.filled(1 + rng.below(5), List<Container>())
  height = 1 + rng.below(6)
  for _ in 0..14 { _ = follow_advice(height, edit stacks, 1 + rng.below(5)) }
  expect stacks.flatten().size <= 11
}
