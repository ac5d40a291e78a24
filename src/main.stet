// A service that replaces components throughout nested parts lists, on the dates that use up their
// old stock. NOTES.md lists the rules that must always hold.

import cores
import semaphore
import settings
import system
import server/auth
import server/config
import server/http
import server/members
import server/saved_state
import ./access { Role }
import ./accounts
import ./audit
import ./change_routes
import ./list_routes
import ./plan_routes
import ./saving
import ./state { database, State }

// An Update is written only by applying a Verdict, or to try it on a copy.
claim never uses State.write except [State.apply, State.judge]

// An audit can take many seconds. So it's only made on a snapshot, where no login waits for it.
claim before audit.check(_) inside saved_state.Database.read { true }

fn add_routes(edit router: http.Router<Text>) {
  accounts.add_routes(edit router)
  list_routes.add_routes(edit router)
  plan_routes.add_routes(edit router)
  change_routes.add_routes(edit router)
  router.health("/healthz", () => true)
}

fn sign_in(request: http.SignInRequest) -> auth.SignIn<Text> {
  members.identify_caller(request, database.members())
}

fn main() {
  system.private_file_modes()  // so that this machine's other users can't read what it saves
  host = settings.host("HOST") else "127.0.0.1"
  port = settings.port("PORT") else 8080
  http_config = http.Config {
    max_body: 65_536,
    logged_params: ["id"],
    staff_role: Role.admin.number,
  }

  // Check the settings first, since opening the data may upgrade it, and that can't be undone.
  http_config.validate(host)
  with saved_state.Store = database.open(), saving.Turn = semaphore.Semaphore.new(1) {
    members.add_admin_from_env("ADMIN_NAME", "ADMIN_PASSWORD", database, role: Role.admin.number)
    cores.each(config.core_count(port), _ => {
      http.serve(
        host,
        port,
        http_config,
        sign_in,
        http.coded_errors,
        add_routes,
        store: database.upkeep(),
      )
    })
  }
}
