// What the tests of races and of disk faults share, to upset a run at each of its steps in turn.
import sim
import server/scenarios { CommandResult, HostProcess, write_file }
import ../main { with_tool }

// Tries step 1, step 2 and so on, until `attempt` returns false to say that the run ended before
// that step. So none is left out, however many a run has. Returns whether any was reached.
pub fn try_steps(attempt: fn(Int) -> Bool) -> Bool {
  var step = 1
  while attempt(step) { step += 1 }
  step > 1
}

pub const empty_bay = "height 1\nstack\nstack\nstack\nstack\nstack\nstack\n"

// Plays a scene on a new machine, where the files `bay` and `other` hold this text, and `new` is
// missing.
pub fn with_files(text: Str, scene: fn() -> Bool) -> Bool {
  var outcome = false
  with_tool(() => {
    for path in ["bay", "other"] { write_file(path, text) }
    outcome = scene()
  })

  outcome
}

// Holds up the run that's under way for a second, just before its nth file operation from now, and
// calls `meanwhile`. Returns none if the run ends first.
pub fn interrupt<T: Owned>(n: Int, meanwhile: concurrent fn() -> T) -> T? {
  // Both sides end at the same moment, so the run can be interrupted again before it goes on.
  end = Clock.monotonic() + 1s
  (_, outcome) = sim.pause_at_file_operation(
    n,
    1m,
    () => sim.sleep(1s),
    _ => {
      done = meanwhile()
      sim.sleep(max(end - Clock.monotonic(), 0s))
      done
    },
  )
  outcome
}

pub fn finish(run: HostProcess) -> CommandResult {
  exit_code = run.wait_for_exit(1m) else panic("the run hangs")
  CommandResult { exit_code, stdout: run.stdout(), stderr: run.stderr() }
}
