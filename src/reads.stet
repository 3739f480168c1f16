// Only work inside a read of the store may go past a request's CPU limit, and writing a long reply
// is such work too. So package.stet has every route read through this module.
import error
import json { Json }
import server/http { Request, Response }
import ./state { State, database }

// Replies 200, with what `reply_for` returns as JSON.
pub fn respond<T: Json>(
  request: Request,
  reply_for: pure fn(State) -> T fails error.Error,
) -> Response {
  database.read(request, state => http.json_of(200, reply_for(state)))
}
