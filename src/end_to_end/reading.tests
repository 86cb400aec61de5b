// Which bays are accepted, and what counts as a comment.
import server/scenarios { CommandResult, read_file, run_command, write_file }
import ../main { refusal, with_tool }

const comment_help =
  "a `#` on a `stack` line must stand alone to begin a comment, as in `stack A:1 # note`"

test "a bad bay is refused with its reason" with scenarios {
  with_tool(() => {
    expect run_command("", input: "height 2\nstack A:1\nstack A:2")
      == refusal("line 3: two containers have the same name")
    expect run_command("", input: "stack")
      == refusal("the bay needs a height limit, such as `height 4`")
    expect run_command("", input: "height 1\nstack A:1 B:1")
      == refusal("stack 1 is above the height limit")
    expect run_command("", input: "height 2\nstack A:1 B:1") == refusal(
      "the bay is too full: if A is called first in batch 1, there's no room for the boxes above it"
    )
    expect run_command("x")
      == CommandResult { exit_code: 2, stderr: "dig: \"x\": no such file or folder\n" }
  })
}

test "a `#` that would hide containers is refused" with scenarios {
  yard = "height 3\nstack #1 A:1 B:2\nstack #2 C:1\nstack #3\n"
  with_tool(() => {
    write_file("yard.bay", yard)
    expect run_command("yard.bay --save yard.bay") == refusal("line 2: {comment_help}")
    expect read_file("yard.bay") == yard
    expect run_command("", input: "height 3\nstack A:1 B:2 # by the gate\nstack D:1#2 E:2\nstack\n")
      == refusal("line 3: {comment_help}")
    for line in ["stack A:1 #note", "stack# note"] {
      expect run_command("", input: "height 3\n{line}") == refusal("line 2: {comment_help}")
    }
  })
}

test "a lone `#` begins a comment, and so does any `#` on another line" with scenarios {
  input = "#yard 4\nheight 3#limit\nstack A:1 B:2 # was #4471:2\nstack #\n#stack Z:1\n"
    + "stack C:1 D:2\t#\tE:3 is due\n"
  expected = """
    Bay of 4 containers, height limit 3

    tier 2  B:2  .  D:2
    tier 1  A:1  .  C:1
    stack   1    2  3

    Expected extra lifts: 2, over 4 pickup orders

    extra lifts  odds  percent
              2     1  100.00%  ########################################

    Next arrival

    its batch   best stack  expected extra lifts
    1                    2  8/3 (2.667)
    2                    2  5/2 (2.500)
    3 or later           2  2

    """
  with_tool(() => {
    expect run_command("", input: input) == CommandResult { stdout: expected }
  })
}
