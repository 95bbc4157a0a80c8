// Backfills growing degree days and frost hours for vineyard blocks. NOTES.md lists the rules that
// must always hold. state.stet has the stored data, and access.stet says who may see it.

import cores
import settings
import system
import server/auth
import server/config
import server/http
import server/members
import server/private_rows
import server/saved_state
import server/saved_state_disk
import ./access
import ./accounts
import ./backfills
import ./blocks
import ./nights
import ./removals
import ./results
import ./seasons
import ./state { database }
import ./turns
import ./uploads
import ./workers { Workers }

// A saved row can only be read for its own estate. That takes this claim and those in access.stet.
// It trusts sign-in, and doesn't hide keys or counts.
claim never uses private_rows.read_as except [
  access.viewer_for,
  access.writer_for,
  access.worker_for,
]

fn add_routes(edit router: http.Router<Text>) {
  accounts.add_routes(edit router)
  blocks.add_routes(edit router)
  uploads.add_routes(edit router)
  removals.add_routes(edit router)
  backfills.add_routes(edit router)
  results.add_routes(edit router)
  seasons.add_routes(edit router)
  nights.add_routes(edit router)
  workers.start(edit router)
  router.health("/healthz", () => true)
}

fn sign_in(request: http.SignInRequest) -> auth.SignIn<Text> {
  members.identify_caller(request, database.members())
    .limit_by_tenant(estate => turns.tenant_for(estate, request.without_body()))
}

// HOSTS lists the names that the server answers to, and DATA is the folder for its data.
fn main() {
  system.private_file_modes()  // so that this machine's other users can't read what it saves
  host = settings.host("HOST") else "127.0.0.1"
  port = settings.port("PORT") else 8080

  // `calls_per_tenant` keeps one estate from taking every slot. An estate is two tenants, so it may
  // have this many uploads and removals open, and as many other requests. See `turns.tenant_for`.
  http_config = http.Config { max_body: 65_536, calls_per_tenant: 128, logged_params: ["block"] }

  // Each of an estate's loggers may log in by itself, and mustn't end the others' sessions.
  store_options = saved_state.Options {
    members: members.Options { max_sessions_per_member: 2_000 },
  }

  // Check the settings first, since opening the data may upgrade it, and that can't be undone.
  http_config.validate(host)
  with saved_state.Store = saved_state_disk.open(database, store_options),
      Workers = workers.new_queue() {
    // Up to four cores serve requests. They share what's provided above, and each has its own
    // copy of anything that's created inside this call.
    cores.each(config.core_count(port), _ => {
      http.serve(
        host,
        port,
        http_config,
        sign_in,
        http.coded_errors,
        add_routes,
        store: database.upkeep(),
      )
    })
  }
}
