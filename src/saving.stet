// Saves a write that has to be audited.
import server/http { Request, Response, SignedIn }
import ./state { database, Decide }

// For a route that may take a large body, or expand the whole plan.
pub const large_request = http.Options {
  max_body: 32 << 20,
  memory: 768 << 20,
  cpu: 5s,
  time_limit: 180s,
}

// Asks `decide` what to write, given the data and today's date, and saves that if it passes the
// audit.
//
// Both steps can take seconds, and every other writer waits for a change, even a login. So they're
// done first on a snapshot, and repeated inside the change only if the data or the date has moved
// on.
pub fn save(request: Request, caller: SignedIn<Text>, decide: Decide) -> Response {
  now = Clock.now()
  early = database.read(request, state => state.judge(decide, caller.id, now))

  // Even a refusal goes through this, since it's what gives a repeated request its first response.
  database.write(request, caller, (state, tx) => {
    verdict = if state.is_current(early, tx.now) {
      early
    } else {
      state.judge(decide, tx.user_id, tx.now)
    }

    state.apply(verdict, tx.user_id, tx.now) catch refusal { return refusal.response() }
    http.empty(204)
  })
}
