// The Milk Tanker Rounds, a dispatch game that's played over HTTP. api.stet has the routes, and
// district.stet the game. NOTES.md lists the rules that must always hold.

import cores
import settings
import system
import server/auth
import server/config
import server/http
import server/members
import server/private_rows
import server/saved_state
import ./access
import ./accounts
import ./api
import ./dryer_proofs
import ./privacy
import ./state { database }
import ./timekeeper { ServiceClock }

// A saved district can only be read for its owner. That takes this claim and those in access.stet.
claim never uses private_rows.read_as except [access.viewer_for, access.writer_for]

fn add_routes(edit router: http.Router<Text>) {
  accounts.add_routes(edit router)
  api.add_routes(edit router)
  router.background(timekeeper.keep_saving)
  router.health("/healthz", () => true)
}

fn sign_in(request: http.SignInRequest) -> auth.SignIn<Text> {
  members.identify_caller(request, database.members())
}

// HOSTS lists the names that the server answers to, and DATA is the folder for its data.
fn main() {
  system.private_file_modes()  // so that this machine's other users can't read what it saves
  host = settings.host("HOST") else "127.0.0.1"
  port = settings.port("PORT") else 8080

  // An order can hold the store for about 15 ms, so no player may queue many of them at once.
  http_config = http.Config { max_body: 65_536, calls_per_tenant: 16 }

  // Check the settings first, since opening the data may upgrade it, and that can't be undone.
  http_config.validate(host)
  with saved_state.Store = database.open(), ServiceClock = timekeeper.resume() {
    // After an outage the clocks stand still until a save. That comes once the port is ours, or
    // each start that couldn't serve would count.
    config.reserve_port(host, port)
    _ = timekeeper.try_to_save()

    // Up to four cores serve requests. They share what's provided above, and each has its own
    // copy of anything that's created inside this call.
    cores.each(config.core_count(port), _ => {
      http.serve(
        host,
        port,
        http_config,
        sign_in,
        http.coded_errors,
        add_routes,
        store: database.upkeep(),
      )
    })
  }
}
