// Finds how much later a plan would have to be, to pass.
import ./model { Model }
import ./new_plans
import ./plan { Plan, Recorded }
import ./times
import ./verdict

pub type Step = Int where 1 <= it <= 525_600  // in minutes
pub type StepCount = Int where 1 <= it <= 400

pub data Opening { moved_by: Int, plan: Plan }

// Tries the plan as it is, and then one step later, two, and so on up to `steps`.
pub fn find(
  model: Model,
  plan: Plan,
  step: Step,
  steps: StepCount,
  recorded: [Recorded],
) -> Opening? {
  require plan.period().end < times.last_minute

  // An opening is one of the moves asked for, and passes.
  claim if result is some(found) {
    (any count in 0..=steps { found.moved_by == count * step })
      and plan.period().end + found.moved_by < times.last_minute
      and found.plan == plan.moved_by(found.moved_by)
      and new_plans.is_decided_rightly(true, model, found.plan, recorded)
  }

  // Every smaller move fails, and with no opening they all do.
  claim every count in 0..=steps {
    if plan.period().end + count * step < times.last_minute
        and not (result is some(found) and found.moved_by <= count * step) {
      new_plans.is_decided_rightly(false, model, plan.moved_by(count * step), recorded)
    }
  }

  room = times.last_minute - 1 - plan.period().end
  moves = List.filled_by(1 + min(steps, room / step), count => plan.moved_by(count * step))
  count = try new_plans.first_passing(model, moves, recorded)
  Opening { moved_by: count * step, plan: moves[count] }
}
