// A server that publishes release notes, and tells a customer the net changes between two versions.
// NOTES.md lists what must always hold, and README.md says what checks it.

import cores
import settings
import system
import server/auth
import server/config
import server/http
import server/members
import server/saved_state
import ./access { Role }
import ./admin
import ./correcting
import ./customers
import ./drafts
import ./plans
import ./privacy
import ./promises
import ./publishing
import ./state { database }
import ./team

fn add_routes(edit router: http.Router<Text>) {
  // Every other route is for the team, so a customer can't reach a draft or a plan by one.
  claim before http.Router.adds(_, route, _) {
    route.entry is :credential | :staff
      or route.text is "GET /releases" | "GET /releases/:version" | "GET /changes" | "POST /login"
        | "GET /corrections" | "GET /healthz"
  }

  // A member is only removed by a higher role, so the admin has to outrank whoever a route adds.
  claim before members.set_role(_, _, rank, _, _) { rank < Role.admin.rank }

  // Nobody hands on their own role, or it would outlast the removal of a stolen account.
  claim before members.set_role(_, _, rank, permission, _) {
    any members.as_staff(giver) returned given { given == permission and rank < giver.role }
  }

  // Only a start may remove a member without outranking them.
  claim never uses members.allowed_by_app

  team.add_routes(edit router)
  drafts.add_routes(edit router)
  plans.add_routes(edit router)
  publishing.add_routes(edit router)
  correcting.add_routes(edit router)
  customers.add_routes(edit router)
  router.health("/healthz", () => true)
}

fn sign_in(request: http.SignInRequest) -> auth.SignIn<Text> {
  members.identify_caller(request, database.members())
}

fn main() {
  system.private_file_modes()  // so that this machine's other users can't read what it saves
  host = settings.host("HOST") else "127.0.0.1"
  port = settings.port("PORT") else 8080
  http_config = http.Config {
    max_body: 256 << 10,  // The largest note fits, even if every character is escaped.
    logged_params: ["id", "version"],
    staff_role: Role.release_manager.rank,
  }

  // A correction is one change, however many notes follow it. Other changes are kept small by the
  // limits on a note and on a version's list of notes.
  store_options = saved_state.Options { max_change_bytes: system.no_limit }

  // Check the settings first, since opening the data may upgrade it, and that can't be undone.
  http_config.validate(host)
  with saved_state.Store = database.open(store_options) {
    admin.replace_from_settings()
    cores.each(config.core_count(port), _ => {
      http.serve(
        host,
        port,
        http_config,
        sign_in,
        http.coded_errors,
        add_routes,
        store: database.upkeep(),
      )
    })
  }
}
