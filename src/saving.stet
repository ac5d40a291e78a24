// Saves a write that has to be audited.
import error
import semaphore
import tasks
import server/http { Request, Response, SignedIn }
import ./state { database, Decide }

// For a route that may take a large body, or expand the whole plan.
pub const large_request = http.Options {
  max_body: 32 << 20,
  memory: 768 << 20,
  cpu: 5s,
  time_limit: 180s,
}

// The status with which a change gives up on a Verdict. It's never sent.
const out_of_date = 412

// Audited writes take turns. Otherwise quick ones could keep outdating a long one's audit.
pub locked port Turn = semaphore.Semaphore

// Asks `decide` what to write, given the data and today's date, and saves that if it passes the
// audit.
pub fn save(request: Request, caller: SignedIn<Text>, decide: Decide) -> Response {
  semaphore.with_permit(
    Turn,
    () => judge_and_save(request, caller, decide),
  ) catch tasks.CancelReason(_) {
    fail error.unavailable("it gave up waiting for other writes")
  }
}

// Judging can take seconds, and every other writer waits for a change, even a login. So it's done
// on a snapshot, and done again if its own change was discarded or the day ended meanwhile.
fn judge_and_save(request: Request, caller: SignedIn<Text>, decide: Decide) -> Response {
  loop {
    now = Clock.now()
    verdict = database.read(request, state => state.judge(decide, caller.id, now))

    // Even a refusal goes through this, since that gives a repeated request its first response.
    response = database.write(request, caller, (state, tx) => {
      if not state.is_current(verdict, tx.now) {
        tx.rollback()  // This lets the request make another change.
        return http.empty(out_of_date)
      }

      state.apply(verdict, tx.user_id, tx.now) catch refusal { return refusal.response() }
      http.empty(204)
    })

    if response.status != out_of_date { return response }
  }
}
