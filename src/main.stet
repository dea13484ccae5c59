// Was My Job Affected: matches a computing center's fault notices to the jobs that they touched.
// NOTES.md lists the rules that must always hold, and README.md says what checks each of them.

import cores
import settings
import system
import server/auth
import server/config
import server/http
import server/members
import server/saved_state
import ./accounts
import ./answers
import ./inbox
import ./jobs
import ./notices
import ./projects
import ./racks
import ./roles { Role }
import ./state { database }
import ./uploads
import ./wire

fn add_routes(edit router: http.Router<Text>) {
  accounts.add_routes(edit router)
  uploads.add_routes(edit router)
  answers.add_routes(edit router)

  // A report on a million jobs takes more memory than a request usually gets.
  router.with(http.Options { memory: 1 << 30 }, group => {
    inbox.add_routes(edit group)
    jobs.add_routes(edit group)
    projects.add_routes(edit group)
  })

  // A list of scattered machines can be long, and its names can take 25 MB for each copy.
  router.with(http.Options { max_body: 2_000_000, cpu: 2s, memory: 1 << 30 }, group => {
    racks.add_routes(edit group)
    notices.add_routes(edit group)
  })

  router.health("/healthz", () => true)
}

fn sign_in(request: http.SignInRequest) -> auth.SignIn<Text> {
  members.identify_caller(request, database.members())
}

fn main() {
  system.private_file_modes()  // so that this machine's other users can't read what it saves
  host = settings.host("HOST") else "127.0.0.1"
  port = settings.port("PORT") else 8080
  http_config = http.Config {
    max_body: 65_536,
    staff_role: Role.admin.rank,
    logged_params: ["id", "name", "project", "rack"],  // The log says what each write was to.
  }

  // Check the settings first, since opening the data may upgrade it, and that can't be undone.
  http_config.validate(host)
  with saved_state.Store = database.open() {
    rank = roles.rank_above(database.members().list().items)
    members.add_admin_from_env("ADMIN_NAME", "ADMIN_PASSWORD", database, rank)
    cores.each(config.core_count(port), _ => {
      http.serve(
        host,
        port,
        http_config,
        sign_in,
        wire.error_response,
        add_routes,
        store: database.upkeep(),
      )
    })
  }
}
