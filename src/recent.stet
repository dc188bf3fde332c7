// Every busy connection has to check its calls against the same edit, and everyone waits for each
// of them. So a comparison that was slow is kept for a few seconds, for the others to start from.
import tasks
import ./calls { Call, Calls }
import ./grid { Comparison, Grid }

pub shared port Recent = Kept { compare, keep, forget }

pub data Kept { comparison: Comparison? = none }

const slow = 20ms

pub fn Kept.compare(self, before: Grid, after: Grid) -> Comparison {
  if @comparison is some(kept) and before.version < kept.after.version {
    kept.reused_for(before, after)
  } else {
    Comparison(before, after)
  }
}

pub fn Kept.keep(edit self, take comparison: Comparison) { @comparison = comparison }

// A comparison holds an old grid in memory.
pub fn Kept.forget(edit self) { @comparison = none }

pub fn forget_regularly() {
  while tasks.sleep(5s) is :woke { Recent.forget() }
}

// Moves the calls to the latest grid, and returns those that restart.
pub fn catch_up(edit calls: Calls, latest: Grid) -> List<Call> {
  start = Clock.monotonic()
  var comparison = Recent.compare(calls.grid, latest)
  restarted = calls.catch_up(edit comparison)
  if Clock.monotonic() - start >= slow { Recent.keep(comparison) }
  restarted
}
