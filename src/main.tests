// Runs the real main on a simulated machine. The tests that do so are in end_to_end/, with a file
// for each subject, and this file has the bays and the checks that they share.
import server/scenarios { CommandResult, run_command }

pub const small_bay = "height 3\nstack A:1 B:2 C:1\nstack D:1 E:3\nstack F:2\n"

pub const example_bay = "# Each stack is listed from the ground up, as NAME:BATCH. "
  + "Lower batches leave first.\n"
  + small_bay

pub const bay_of_eleven = """
  height 4
  stack A:1 B:2 C:3
  stack D:2 E:1 F:3
  stack G:3 H:2 K:2
  stack I:1 J:2
  """

pub const drawing_of_eleven = """
  Bay of 11 containers, height limit 4

  tier 3  C:3  F:3  K:2  .
  tier 2  B:2  E:1  H:2  J:2
  tier 1  A:1  D:2  G:3  I:1
  stack   1    2    3    4

  """

pub const odds_of_eleven = """
  Expected extra lifts: 278/45 (6.178), over 4,320 pickup orders

  extra lifts     odds  percent
            4     1/24    4.17%  ##
            5      2/9   22.22%  #########
            6  131/360   36.39%  ###############
            7   97/360   26.94%  ###########
            8   17/180    9.44%  ####
            9    1/120    0.83%  #

  """

pub const no_twelfth = "use another bay (this one already has 11 containers)"

pub const guide_of_eleven = """
  Next arrival

  its batch   best stack  expected extra lifts
  1                 none  {no_twelfth}
  2                 none  {no_twelfth}
  3                 none  {no_twelfth}
  4 or later        none  {no_twelfth}

  """

pub fn with_tool(scene: fn()) {
  scenarios.run(main, autostart: false, files: [("bay", small_bay)], scene)
}

// What a run with no --idle prints, for the tests that try too many bays to start a run for each.
pub fn printed(text: Str, trucks: [Text], coming: Arrival?) -> Text {
  answer(text, trucks, none, coming).text
}

pub fn refusal(message: Str) -> CommandResult {
  CommandResult { exit_code: 1, stderr: "dig: {message}\n" }
}

pub fn is_wrong_option(run: CommandResult, option: Str) -> Bool {
  run.exit_code == 2 and run.stdout == "" and run.stderr.contains(option)
}

test "the bay and its odds are printed, from a file or from standard input" with scenarios {
  expected = """
    Bay of 6 containers, height limit 3

    tier 3  C:1  .    .
    tier 2  B:2  E:3  .
    tier 1  A:1  D:1  F:2
    stack   1    2    3

    Expected extra lifts: 41/12 (3.417), over 12 pickup orders

    extra lifts  odds  percent
              2  1/12    8.33%  ####
              3   1/2   50.00%  ####################
              4   1/3   33.33%  ##############
              5  1/12    8.33%  ####

    Next arrival

    its batch   best stack  expected extra lifts
    1                    3  63/16 (3.938)
    2                    3  13/3 (4.333)
    3                    3  29/6 (4.833)
    4 or later           3  59/12 (4.917)

    """
  with_tool(() => {
    expect run_command("bay") == CommandResult { stdout: expected }
    expect run_command("", input: small_bay) == run_command("bay")
  })
}
