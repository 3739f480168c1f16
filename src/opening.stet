// Finds how much later a plan would have to be, to pass.
import ./model { Model }
import ./plan { Plan, Recorded }
import ./times
import ./verdict

pub type Step = Int where 1 <= it <= 525_600  // in minutes
pub type StepCount = Int where 1 <= it <= 400

pub data Opening { moved_by: Int, plan: Plan }

// Tries the plan as it is, and then one step later, two, and so on up to `steps`.
pub fn find(
  model: Model,
  plan: Plan,
  step: Step,
  steps: StepCount,
  recorded: [Recorded],
) -> Opening? {
  room = times.last_minute - 1 - plan.period().end
  moves = List.filled_by(1 + min(steps, room / step), count => plan.moved_by(count * step))
  count = try verdict.first_passing(model, moves, recorded)
  Opening { moved_by: count * step, plan: moves[count] }
}
