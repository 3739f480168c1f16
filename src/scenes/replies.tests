// What scenes read from a reply.
import server/scenarios { Reply }

// The status and the code, as in "403 owner_needed", or none if the request wasn't refused.
pub fn refusal(reply: Reply) -> Text? {
  if reply.status() < 400 { return none }
  expect not reply.text_at("message").is_blank()
  "{reply.status()} {reply.text_at("error")}"
}

pub fn newly_failing(reply: Reply) -> List<Text> {
  expect not reply.contains("plans_unchecked")
  List.filled_by(reply.int_at("newly_failing.size"), i => reply.text_at("newly_failing.{i}.id"))
}
