// The routes for the production plan.
import server/http { Request, Response, SignedIn }
import server/verbs { Verbs }
import ./access { PurchasingManager }
import ./plans { Plan }
import ./saving
import ./state { database }
import ./uploads

// A plan at all of its limits, with the longest part numbers, takes 60 MiB.
const plan_request = http.Options { ..saving.large_request, max_body: 64 << 20 }

pub fn add_routes(edit router: http.Router<Text>) {
  // allow(mass-assignment): the purchasing manager is meant to set all of the plan.
  router.with(plan_request, group => group.write("PUT /plan", replace_plan))
  router.read("GET /plan", show)
}

fn replace_plan(manager: PurchasingManager, request: Request, plan: Plan) -> Response {
  saving.save(request, manager.caller, (state, _) => uploads.plan_update(state, plan))
}

fn show(_: SignedIn<Text>, request: Request) -> Response {
  database.read(request, state => http.json_of(200, state.plan()))
}
