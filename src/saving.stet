// The one way in which a route changes the data.
import error
import time { Date }
import server/http { Request, Response, SignedIn }
import ./refusals { Refusal }
import ./state { database, State, Update }

pub const large_upload = http.Options { max_body: 32 << 20, cpu: 5s }

// Asks `decide` what to write, given the data and today's date, and saves that if it passes the
// audit.
pub fn save(
  request: Request,
  caller: SignedIn<Text>,
  decide: pure fn(State, Date) -> Update fails Refusal | error.Error,
) -> Response {
  database.write(request, caller, (state, tx) => {
    {
      state.apply(decide(state, time.date(tx.now)), tx.user_id, tx.now)
    } catch Refusal(refusal) {
      return refusal.response()
    }

    http.empty(204)
  })
}
