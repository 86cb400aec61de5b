// What a name may hold, and when two names are the same.
import unicode
import server/scenarios { CommandResult, read_file, run_command, write_file }
import ../bay_file { ParseError }
import ../main {
  bay_of_eleven, example_bay, is_wrong_option, printed, refusal, small_bay, with_tool,
}
import ../samples

fn name_taken(name: Str) -> CommandResult {
  refusal("{name} is already in the bay, and the arrival can't have the same name")
}

test "the Latin A isn't the Cyrillic one" with scenarios {
  with_tool(() => {
    expect run_command("--truck A", input: "height 2\nstack \u{410}:1\nstack B:1\n")
      == refusal("A isn't in the bay")
  })
}

test "names that differ in their capitals are different containers" with scenarios {
  with_tool(() => {
    input = "height 2\nstack a:1\nstack A:1"
    expect run_command("-t A", input: input).stdout.contains("load A from stack 2")
    expect run_command("-t A -t A", input: input) == refusal("A isn't in the bay")
  })
}

test "Й is the same name as one character or as two" with scenarios {
  with_tool(() => {
    (in_bay, on_truck) = each(("И\u{306}", "Й"), ("Й", "И\u{306}"))
    expect run_command("-t {on_truck}", input: "height 1\nstack {in_bay}:1").stdout
      .contains("load Й from stack 1")
  })
}

test "every letter that has two encodings is one name, in the bay and on a truck" {
  for char in samples.chars_where(unicode.is_letter) {
    whole = "{char}"
    parts = unicode.nfd(whole)
    if whole == parts { continue }
    for (one, other) in [(whole, parts), (parts, whole)] {
      expect printed("height 1\nstack {one}:1", [other], none).contains("Bay of 0 containers")
      expect printed("height 1\nstack {one}:1\nstack {other}:1", [], none) fails ParseError.at_line(
        3,
        :repeated_name,
      )
    }
  }
}

test "a no-break space isn't part of a name" with scenarios {
  with_tool(() => {
    expect run_command("-t B", input: "height 3\nstack A:1 \u{a0}B:1\nstack").stdout
      .contains("load B from stack 1")
    expect run_command("", input: "height 3\nstack A:1 \u{a0}A:2\nstack")
      == refusal("line 2: two containers have the same name")
  })
}

test "a name with a zero-width space is refused" with scenarios {
  with_tool(() => {
    expect run_command("", input: "height 3\nstack A:1 \u{200b}A:2\nstack")
      == refusal("line 2: a container's name has an invisible character, so type it again")
    expect run_command("", input: "height 2\nstack A:1\nstack B\u{200b}:2\n")
      == refusal("line 3: a container's name has an invisible character, so type it again")
  })
}

test "a name that holds a blank is refused, in an arrival and in a bay" with scenarios {
  blank = each('\u{2800}', '\u{fff9}', '\u{fffa}', '\u{fffb}', '\u{1d159}')
  with_tool(() => {
    write_file("example.bay", example_bay)
    expect is_wrong_option(run_command("example.bay -a A{blank}:1 -s example.bay"), "--arrival")
    expect read_file("example.bay") == example_bay
    expect run_command("", input: "height 2\nstack A:1 B:2\nstack\nstack A{blank}:1\n")
      == refusal("line 4: a container's name has an invisible character, so type it again")
  })
}

test "an arrival that a bay's file couldn't hold is a wrong option" with scenarios {
  typed = each("", "G", "G:", ":2", "G:0", "G:x", "G:1:2", "G H:2", " G:2", "G#:2", "G\u{200b}:2")
  with_tool(() => {
    refused = run_command("bay --arrival '{typed}'")
    expect is_wrong_option(refused, "--arrival must be BATCH or NAME:BATCH")
  })
}

test "an arrival's name doesn't change what's printed" with scenarios {
  (options, input) = each(("", small_bay), ("-t C -i 2", small_bay), ("", bay_of_eleven))
  with_tool(() => {
    unnamed = run_command("{options} --arrival 2", input: input)
    expect unnamed.exit_code == 0
    expect run_command("{options} -a {each("Z:2", "a:2", "7:2", "Ж-7:+02", "+2")}", input: input)
      == unnamed
  })
}

test "an arrival can't have the name of a container that's still in the bay" with scenarios {
  with_tool(() => {
    expect run_command("bay -a C:3") == name_taken("C")
    expect run_command("bay -t C -a E:3") == name_taken("E")
    expect run_command("bay -t C -a C:3") == run_command("bay -t C -a 3")
    expect run_command("-a K:2", input: bay_of_eleven) == name_taken("K")
    expect run_command("-a И\u{306}:1", input: "height 2\nstack Й:2") == name_taken("Й")
  })
}
