// Every busy connection has to check its calls against the same edit, and everyone waits for each
// of them. So a comparison that was slow is kept for a few seconds, for the others to start from.
// That only saves time, and changes no answer.
import tasks
import ./grid { Comparison, Grid }

pub shared port ComparisonCache = ComparisonCacheState { compare, keep, forget }

pub type ComparisonCacheState { kept: Comparison? = none }

pub fn empty() -> ComparisonCacheState { ComparisonCacheState {} }

// A kept comparison holds an old grid in memory, which a quick one isn't worth.
pub fn is_worth_keeping(time_taken: Duration) -> Bool { time_taken >= 20ms }

pub fn ComparisonCacheState.compare(self, before: Grid, after: Grid) -> Comparison {
  // If `before` already has all the edits that the kept comparison is about, then the changes that
  // it knows of are behind these calls, and reusing it would only add the work of forgetting them.
  if @kept is some(kept) and before.version < kept.after.version {
    kept.reused_for(before, after)
  } else {
    Comparison(before, after)
  }
}

pub fn ComparisonCacheState.keep(edit self, take comparison: Comparison) { @kept = comparison }

pub fn ComparisonCacheState.forget(edit self) { @kept = none }

pub fn forget_regularly() {
  while tasks.sleep(5s) is :woke { ComparisonCache.forget() }
}
