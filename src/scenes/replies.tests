// What scenes read from a reply.
import json
import server/scenarios { Reply }
import ../plan_json { TimedOutage }
import ../report { BreachView, FunctionView }
import ../times { Interval }
import ./minutes { at }

// The status and the code, as in "403 owner_needed", or none if the request wasn't refused.
pub fn refusal(reply: Reply) -> Text? {
  if reply.status() < 400 { return none }
  expect not reply.text_at("message").is_blank()
  "{reply.status()} {reply.text_at("error")}"
}

pub fn newly_failing(reply: Reply) -> List<Text> {
  expect not reply.contains("plans_unchecked")
  List.filled_by(reply.int_at("newly_failing.size"), i => reply.text_at("newly_failing.{i}.id"))
}

// The ids, sorted.
pub fn judged_with(reply: Reply) -> List<Text> {
  count = reply.int_at("judged_with.size")
  List.filled_by(count, i => reply.text_at("judged_with.{i}.id")).sorted()
}

// The plan's use of each of the function's budgets.
pub fn used_minutes(reply: Reply, function: Str) -> List<Int> {
  functions = json.decode<List<FunctionView>>(reply.json_at("functions"))
  listed = functions.first_where(each => each.name == function)?.budgets else return []
  listed.map(budget => budget.used_minutes)
}

pub fn verdict_word(passes: Bool) -> Str {
  if passes { "passed" } else { "failed" }
}

pub fn breaches_of(reply: Reply) -> List<BreachView> {
  breaches = json.decode<List<BreachView>>(reply.json_at("breaches"))
  expect reply.text_at("verdict") == verdict_word(breaches.is_empty())
  breaches
}

// What `breaches_of` lists for a plan's own use of a budget, by stops from `start` to `end`.
pub fn budget_breach(
  function: Str,
  used: Int,
  budget: (Int, Int),
  start: Int,
  end: Int,
) -> BreachView {
  BreachView {
    function,
    downtime_minutes: used,
    allowed_downtime_minutes: budget.0,
    per_minutes: budget.1,
    earlier_plan: none,
    during: Interval { start: at(start), end: at(end) },
  }
}

pub fn listed_outages(reply: Reply) -> List<TimedOutage> {
  expect reply.status() == 200
  json.decode<List<TimedOutage>>(reply.json_at("outages"))
}
