// Finds the recorded plans that lose their pass through a change to the data.
import ./plan { Recorded }
import ./state { State }
import ./verdict

// The plans that haven't ended, passed before and fail after, in the order of their starts.
pub fn between(before: State, after: State, now: Moment) -> List<Recorded> {
  unfinished = after.unfinished(now)
  if unfinished.is_empty() { return [] }

  failing = verdict.select(unfinished, after.model(), after.recorded(), passing: false)
  if failing.is_empty() { return [] }

  verdict.select(failing, before.model(), before.recorded(), passing: true)
}
