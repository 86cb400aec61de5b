// Runs that use the same file at once.
import file_details
import random
import sim
import tasks
import server/scenarios {
  CommandResult, check_concurrent, main_host, read_file, run_command, start_command, write_file,
}
import ../main { small_bay, with_tool }
import ./interruptions { empty_bay, finish, interrupt, try_steps, with_files }

fn gives_way(run: CommandResult) -> Bool {
  run.exit_code == 2 and run.stdout == "" and run.stderr.contains("changed")
}

// Each run has tried to take in a container of its own, and the first run's is 0.
fn expect_no_save_lost(runs: [CommandResult]) {
  saved = read_file("bay") else panic("it's there")
  for name, run in runs {
    expect if saved.contains(" {name}:1") { run.exit_code == 0 } else { gives_way(run) }
  }

  expect runs.any(run => run.exit_code == 0)
}

test "of two runs that save over the bay at once, neither undoes the other" with scenarios {
  (first, second) = each(("-t C", "-a G:2"), ("-a G:2", "-t C"), ("-a G:2", "-a H:1"))
  with_tool(() => check_concurrent("bay {first} -s bay", "bay {second} -s ./bay", busy: [
    "changed",
  ]))
}

test "a run that reads the bay during a save gets the old one or the new one" with scenarios {
  with_tool(() => check_concurrent("bay -t A -s bay", "bay"))
}

test "a slow run doesn't undo a save, though another came just as it started" with scenarios {
  var gave_way = false
  expect try_steps(step => with_files(small_bay, () => {
    started = start_command("bay -t C -s bay")
    expect interrupt(2, () => run_command("bay -s bay"))?.exit_code == 0
    third = interrupt(step, () => run_command("bay -t D -a L:4 -s bay"))
    slow = finish(started)
    saved = read_file("bay") else panic("it's there")
    expect saved.contains("L:4") == (third?.exit_code == 0)
    expect saved.contains("D:1") == (third?.exit_code != 0)
    if saved.contains("C:1") {
      expect gives_way(slow)
      gave_way = true
    }

    third is not none
  }))

  expect gave_way
}

test "no save is undone, wherever a run is overtaken twice and however it names the bay"
    with scenarios {
  set_time_limit(120s)
  run_as_written()  // Shorter tests cover the same code with damaged inputs.
  path = each("bay", "link", "BAY")
  expect try_steps(first => try_steps(second => with_files(empty_bay, () => {
    main_host().edit_disk(disk => {
      disk.ignores_case = true
      with Fs, Disk, FileInfo, FileControl = edit disk { file_details.make_symlink("bay", "link") }
    })

    started = start_command("bay -a 0:1 -s {path}")
    others = [
      interrupt(first, () => run_command("bay -a 1:1 -s bay")),
      interrupt(second, () => run_command("bay -a 2:1 -s bay")),
    ].filter_map(run => run)
    expect_no_save_lost([finish(started)] + others)
    others.size == 2
  })))
}

test "no save is undone, however many runs go at once" (seed: u64) with scenarios {
  var rng = random.new(seed)
  starts = List.filled_by(3 + rng.below(4), name => (name, Duration.from_ms(rng.below(60))))
  with_tool(() => {
    write_file("bay", empty_bay)
    expect_no_save_lost(simulate(only: [], () => tasks.map(starts, ((name, delay)) => {
      sim.sleep(delay)
      run_command("bay -a {name}:1 -s bay")
    })))
  })
}

test "a run that saves to another file doesn't give way to changes" with scenarios {
  expect try_steps(step => with_files(empty_bay, () => {
    started = start_command("bay -a 0:1 -s other")
    overtaken = interrupt(step, () => {
      write_file("other", small_bay)
      run_command("bay -a 1:1 -s bay")
    })

    expect finish(started).exit_code == 0
    overtaken is not none
  }))
}
