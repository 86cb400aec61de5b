// Which values an option takes, and which options can be repeated.
import server/scenarios { CommandResult, read_file, run_command, write_file }
import ../main { example_bay, is_wrong_option, small_bay, with_tool }

fn spellings(short: Str, long: Str, value: Str) -> List<Text> {
  ["{short} {value}", "{short}{value}", "{long} {value}", "{long}={value}"]
}

test "the idle moves allowed are a whole number from 1 to 5" with scenarios {
  with_tool(() => {
    refused = run_command("bay {each("--idle", "-i")} {each("6", "0", "-1", "1.5", "two", "")}")
    expect is_wrong_option(refused, "--idle")
    expect run_command("bay -i 1").stdout.contains("Idle crane: 1 move\n")
  })
}

test "a truck can be given again, in either spelling" with scenarios {
  rest = """
    Truck for C: 0 extra lifts
      load C from stack 1

    Truck for D: 1 extra lift
      move E from stack 2 to stack 1
      load D from stack 2

    Bay of 4 containers, height limit 3

    tier 3  E:3  .  .
    tier 2  B:2  .  .
    tier 1  A:1  .  F:2
    stack   1    2  3

    Expected extra lifts: 2, over 2 pickup orders

    extra lifts  odds  percent
              2     1  100.00%  ########################################

    Next arrival

    its batch   best stack  expected extra lifts
    1                    3  2
    2                    3  5/2 (2.500)
    3                    2  5/2 (2.500)
    4 or later           2  2

    """
  with_tool(() => {
    (drawing, _) = run_command("bay").stdout.cut_text("Expected")
    expect run_command("bay -t C --truck D") == CommandResult { stdout: drawing + rest }
  })
}

test "a second arrival or a second file to save is a wrong option" with scenarios {
  (options, repeated) = each(
    ("-a G:1 -a H:2 -s example.bay", "--arrival"),
    ("-t C -s backup.bay --save example.bay", "--save"),
  )
  with_tool(() => {
    write_file("example.bay", example_bay)
    expect is_wrong_option(run_command("example.bay {options}"), repeated)
    expect read_file("example.bay") == example_bay and read_file("backup.bay") is none
  })
}

test "no other option can be given twice, however it's spelled" with scenarios {
  (short, long, value, other) = each(
    ("-a", "--arrival", "G:1", "H:2"),
    ("-i", "--idle", "1", "2"),
    ("-s", "--save", "bay", "new"),
  )
  with_tool(() => {
    for first in spellings(short, long, value) {
      for second in spellings(short, long, value) + spellings(short, long, other) {
        expect is_wrong_option(run_command("{first} bay -t C {second}"), long)
      }
    }

    expect read_file("bay") == small_bay and read_file("new") is none
  })
}
