// Helpers for the tests that stop a run partway, to let something else happen.
import sim
import server/scenarios { CommandResult, HostProcess }

pub const empty_bay = "height 1\nstack\nstack\nstack\nstack\nstack\nstack\n"

// Holds up the run that's under way for a second, just before its nth file operation from now, and
// calls `meanwhile`. Returns none if the run ends first.
pub fn interrupt<T: Owned>(n: Int, meanwhile: concurrent fn() -> T) -> T? {
  // Both sides end at the same moment, so the run can be interrupted again before it goes on.
  end = Clock.monotonic() + 1s
  (_, outcome) = sim.pause_at_file_operation(
    n,
    1m,
    () => sim.sleep(1s),
    _ => {
      done = meanwhile()
      sim.sleep(max(end - Clock.monotonic(), 0s))
      done
    },
  )
  outcome
}

pub fn finish(run: HostProcess) -> CommandResult {
  exit_code = run.wait_for_exit(1m) else panic("the run hangs")
  CommandResult { exit_code, stdout: run.stdout(), stderr: run.stderr() }
}
