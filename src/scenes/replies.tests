// What scenes read from a reply.
import json
import server/scenarios { Reply }
import ../report { FunctionView }

// The status and the code, as in "403 owner_needed", or none if the request wasn't refused.
pub fn refusal(reply: Reply) -> Text? {
  if reply.status() < 400 { return none }
  expect not reply.text_at("message").is_blank()
  "{reply.status()} {reply.text_at("error")}"
}

pub fn newly_failing(reply: Reply) -> List<Text> {
  expect not reply.contains("plans_unchecked")
  List.filled_by(reply.int_at("newly_failing.size"), i => reply.text_at("newly_failing.{i}.id"))
}

// The plan's use of each of the function's budgets.
pub fn used_minutes(reply: Reply, function: Str) -> List<Int> {
  functions = json.decode<List<FunctionView>>(reply.json_at("functions"))
  listed = functions.first_where(each => each.name == function)?.budgets else return []
  listed.map(budget => budget.used_minutes)
}
