// What a save leaves, and how the run ends, when the disk fails.
import server/scenarios {
  CommandResult, check_all_or_nothing, main_host, read_file, remove_file, run_command,
  start_command, write_file,
}
import ../main { small_bay, with_tool }
import ./interruptions { empty_bay, finish, interrupt, try_steps, with_files }

fn is_in_doubt(run: CommandResult, advice: Str, path: Str) -> Bool {
  run.exit_code == 3 and run.stdout == advice and run.stderr.contains("check {path}")
}

// After this many more syncs, they all fail.
fn allow_syncs(count: Int) {
  main_host().edit_disk(disk => { disk.syncs_before_failure = count })
}

// Each entry lets that many changes through, and then fails one. Returns the entries that were left
// from before.
fn set_failing_changes(entries: List<Int>) -> List<Int> {
  main_host().edit_disk(disk => replace(edit disk.failing_changes, entries))
}

// The same, counting the calls that only look or read too.
fn set_failing_calls(entries: List<Int>) -> List<Int> {
  main_host().edit_disk(disk => replace(edit disk.failing_calls, entries))
}

// What can become of FILE once container 0 is in it. Its truck leaves just the text that was there.
type Sequel = arrival | truck | removal

fn Sequel.happen(self, path: Str) {
  match self {
    :arrival => expect run_command("{path} -a 1:1 -s {path}").exit_code == 0
    :truck => expect run_command("{path} -t 0 -s {path}").exit_code == 0
    :removal => remove_file(path)
  }
}

fn has_first_arrival(path: Str) -> Bool { read_file(path) is some(text) and text.contains(" 0:1") }

test "after a kill, a power cut or a disk's fault, the bay is the old or the new" with scenarios {
  with_tool(() => check_all_or_nothing("bay -t A -a G:2 -s {each("bay", "new")}"))
}

test "whatever fails, exit code 2 means that nothing was saved or printed" with scenarios {
  path = each("bay", "other", "new")
  with_tool(() => {
    write_file("other", "height 1\nstack\n")
    before = read_file(path)
    advice = run_command("bay -t C").stdout
    after = small_bay.replace(" C:1", "")
    run = simulate(() => run_command("bay -t C -s {path}"))
    match run.exit_code {
      0 => expect run.stdout == advice and read_file(path) == after
      2 => expect run.stdout == "" and read_file(path) == before
      3 => expect is_in_doubt(run, advice, path)
      else =>
        expect run.exit_code == 137 and (read_file(path) == before or read_file(path) == after)
    }
  })
}

test "the advice is printed just when a failing disk has let the new file in" with scenarios {
  (path, good_syncs) = (each("bay", "new"), each(0, 1))
  with_tool(() => {
    before = read_file(path)
    advice = run_command("bay -t C").stdout
    allow_syncs(good_syncs)
    run = run_command("bay -t C -s {path}")
    if good_syncs == 0 {
      expect run.exit_code == 2 and run.stdout == "" and read_file(path) == before
    } else {
      expect is_in_doubt(run, advice, path) and read_file(path) == small_bay.replace(" C:1", "")
    }
  })
}

test "a save that went in ends with 3 on a disk's error, though another run follows it"
    with scenarios {
  var was_followed = false
  expect try_steps(step => with_files(small_bay, () => {
    advice = run_command("bay -i 3 -a G:2").stdout
    allow_syncs(1)
    started = start_command("bay -i 3 -a G:2 -s bay")
    other = interrupt(step, () => {
      if read_file("bay") == small_bay { return none }
      allow_syncs(2)  // Just its own two work.
      some(run_command("bay -t C -s bay"))
    })

    expect is_in_doubt(finish(started), advice, "bay")
    if other is some(some(run)) {
      expect run.exit_code == 0
      expect read_file("bay") == "height 3\nstack G:2\nstack D:1 E:3\nstack F:2 B:2 A:1\n"
      was_followed = true
    }

    other is not none
  }))

  expect was_followed
}

test "whichever step fails, and whatever then becomes of FILE, 2 means that nothing went in"
    with scenarios {
  set_time_limit(120s)
  (path, sequel) = (each("bay", "other", "new"), each(Sequel.all))
  expect try_steps(failing => {
    var has_failed = false
    expect try_steps(step => with_files(empty_bay, () => {
      advice = run_command("bay -a 0:1").stdout
      _ = set_failing_changes([failing - 1])
      started = start_command("bay -a 0:1 -s {path}")
      was_seen = interrupt(step, () => {
        if not has_first_arrival(path) { return false }
        left = set_failing_changes([])
        sequel.happen(path)
        _ = set_failing_changes(left)
        true
      })

      run = finish(started)
      if set_failing_changes([]).is_empty() { has_failed = true }
      went_in = was_seen == true or has_first_arrival(path)
      match run.exit_code {
        0 => expect went_in and run.stdout == advice
        2 => expect not went_in and run.stdout == ""
        else => expect is_in_doubt(run, advice, path)
      }

      was_seen is not none
    }))

    has_failed
  })
}

test "a second error, as the run looks at FILE, doesn't hide a save that went in" with scenarios {
  path = each("bay", "other", "new")
  expect try_steps(first => {
    var has_failed = false
    _ = try_steps(second => with_files(empty_bay, () => {
      _ = set_failing_calls([first - 1, second - 1])
      run = run_command("bay -a 0:1 -s {path}")
      errors = 2 - set_failing_calls([]).size
      if errors == 0 { expect run.exit_code == 0 } else { has_failed = true }
      expect run.exit_code == 3 or run.exit_code == if has_first_arrival(path) { 0 } else { 2 }
      errors == 2
    }))

    has_failed
  })
}
