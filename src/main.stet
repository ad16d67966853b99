// Lights Along the Coast: a cooperative game of lighthouses, and of the ships that steer by them.
// NOTES.md lists the rules that must always hold, and README.md says what checks each of them.

import cores
import settings
import system
import server/account
import server/auth
import server/config
import server/http
import server/members
import server/saved_state
import ./accounts
import ./charts
import ./invitation
import ./maps
import ./nights
import ./roles { harbor_master_role }
import ./state { database }
import ./towers

// So there's no way to sign up that goes round the invitation.
claim never uses account.sign_up_with_rules except [accounts.join]

fn add_routes(edit router: http.Router<Text>) {
  accounts.add_routes(edit router)
  towers.add_routes(edit router)
  charts.add_routes(edit router)
  nights.add_routes(edit router)
  maps.add_routes(edit router)
  router.health("/healthz", () => true)
}

fn sign_in(request: http.SignInRequest) -> auth.SignIn<Text> {
  members.identify_caller(request, database.members())
}

// HOSTS lists the names that the server answers to, and DATA is the folder for its data.
// HARBOR_MASTER and HARBOR_MASTER_PASSWORD create the harbor master's account.
// INVITATION, if it's set, is the phrase that it takes to join.
fn main() {
  system.private_file_modes()  // so that this machine's other users can't read what it saves
  host = settings.host("HOST") else "127.0.0.1"
  port = settings.port("PORT") else 8080

  http_config = http.Config {
    max_body: 65_536,
    logged_params: ["site"],
    staff_role: harbor_master_role,
  }

  // Check the settings first, since opening the data may upgrade it, and that can't be undone.
  http_config.validate(host)
  invited = invitation.from_settings()
  with saved_state.Store = database.open(), settings.Given = settings.give(invited) {
    members.add_admin_from_env(
      "HARBOR_MASTER",
      "HARBOR_MASTER_PASSWORD",
      database,
      harbor_master_role,
    )
    cores.each(config.core_count(port), _ => {
      http.serve(
        host,
        port,
        http_config,
        sign_in,
        http.coded_errors,
        add_routes,
        store: database.upkeep(),
      )
    })
  }
}
