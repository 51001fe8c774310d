// A service that counts words and phrases in dated passages. NOTES.md lists the rules that must
// always hold.

import cores
import semaphore { Semaphore }
import settings
import system
import server/auth
import server/config
import server/http
import server/members
import server/private_rows
import server/saved_state
import server/saved_state_disk
import ./access
import ./accounts
import ./counts
import ./passages
import ./reports
import ./roles { Role }
import ./state { database }
import ./trending

// A stored passage can only be opened for a researcher or an admin, whichever route tries.
claim never uses private_rows.read_as except [access.Researcher.read]

// This permission covers everything about every account, and admins only have a say over roles.
claim never uses members.allowed_by_app except [accounts.set_role]

fn add_routes(edit router: http.Router<Text>) {
  accounts.add_routes(edit router)
  passages.add_routes(edit router)
  counts.add_routes(edit router)
  reports.add_routes(edit router)
  router.health("/healthz", () => true)
}

fn sign_in(request: http.SignInRequest) -> auth.SignIn<Text> {
  members.identify_caller(request, database.members())
}

fn main() {
  system.private_file_modes()  // so that this machine's other users can't read what it saves
  host = settings.host("HOST") else "127.0.0.1"
  port = settings.port("PORT") else 8080

  http_config = http.Config {
    max_body: 131_072,  // JSON can take six bytes to write one byte of a passage.
    staff_role: Role.admin.level,
  }

  // Check the settings first, since opening the data may upgrade it, and that can't be undone.
  http_config.validate(host)
  with saved_state.Store = saved_state_disk.open(database),
      trending.ListTurns = Semaphore(trending.lists_at_once) {
    members.add_admin_from_env("ADMIN_NAME", "ADMIN_PASSWORD", database, Role.admin.level)
    cores.each(config.core_count(port), _ => {
      http.serve(
        host,
        port,
        http_config,
        sign_in,
        http.coded_errors,
        add_routes,
        store: database.upkeep(),
      )
    })
  }
}
