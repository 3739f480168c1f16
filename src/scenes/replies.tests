// What scenes read from a reply.
import server/scenarios { Reply }

// The status and the code, as in "403 owner_needed", or none if the request wasn't refused.
pub fn refusal(reply: Reply) -> Text? {
  if reply.status() < 400 { return none }
  expect not reply.text_at("message").is_blank()
  "{reply.status()} {reply.text_at("error")}"
}
