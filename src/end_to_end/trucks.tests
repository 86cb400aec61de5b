// The moves that --truck advises.
import server/scenarios { run_command }
import ../main { refusal, with_tool }

test "trucks are served in order, and the odds are for what's left" with scenarios {
  steps = """
    Truck for A: 2 extra lifts
      move C from stack 1 to stack 2
      move B from stack 1 to stack 3
      load A from stack 1

    Truck for D: 2 extra lifts
      move C from stack 2 to stack 3
      move E from stack 2 to stack 1
      load D from stack 2

    """
  with_tool(() => {
    rest = run_command("", input: "height 3\nstack E:3\nstack\nstack F:2 B:2 C:1").stdout
    expect run_command("bay --truck A --truck D").stdout.ends_with("{steps}\n{rest}")
    expect run_command("bay -t A -t A") == refusal("A isn't in the bay")
    expect run_command("bay -t B")
      == refusal("B is in batch 2, and an earlier batch hasn't left yet")
  })
}

test "the moves for a truck are the same whichever truck comes next" with scenarios {
  with_tool(() => {
    (first_truck, some(_)) =
      run_command("bay -t A -t C").stdout.cut_text("Truck for C") else panic("C is served")
    expect run_command("bay -t A -t D").stdout.starts_with(first_truck)
  })
}
