// An audit service that rolls accessibility findings up, and ranks repairs. Any number of copies
// can share the database. NOTES.md lists the rules that must always hold.

import cores
import keys
import settings
import system
import server/config
import server/db { Db }
import server/http
import server/slots { Slots, SlotTable }
import ./access { AccountRole }
import ./accounts
import ./audits
import ./carries
import ./database
import ./findings
import ./reports
import ./retests
import ./rounds
import ./scope
import ./stored
import ./turns

// Reading a whole round, computing on it and carrying it are the slow work. Each waits for its
// turn, so that no number of requests can take all of the database's connections or the cores.
claim before stored.read(_, _) inside slots.run_when_free { true }
claim before carries.carry(_, _, _) inside slots.run_when_free { true }
claim before http.Request.compute(_, _) inside slots.run_when_free { true }

// A carry also waits in its audit's own lines, which are no substitute for a turn.
claim before carries.carry(_, _, _) inside turns.with_turn { true }

fn add_routes(edit router: http.Router<access.Bearer>) {
  accounts.add_routes(edit router)
  audits.add_routes(edit router)
  rounds.add_routes(edit router)
  scope.add_routes(edit router)
  findings.add_routes(edit router)
  reports.add_routes(edit router)
  carries.add_routes(edit router)
  retests.add_routes(edit router)
  router.health("/healthz", () => true)
}

// HOSTS lists the names that the server answers to, and DATABASE_URL names the database.
pub fn main() {
  system.private_file_modes()  // so that this machine's other users can't read what it saves
  host = settings.host("HOST") else "127.0.0.1"
  port = settings.port("PORT") else 8080
  admin_token = Keys.get("ADMIN_TOKEN") else fail config.invalid("ADMIN_TOKEN", "it isn't set")
  if not keys.has_min_size(admin_token, 16) {
    fail config.invalid("ADMIN_TOKEN", "it's under 16 bytes, so it could be guessed")
  }

  http_config = http.Config { max_body: 65_536, staff_role: Int(AccountRole.admin) }

  // Check the settings first, since a migration can't be undone.
  http_config.validate(host)

  // Admitting a member to a change locks their audit, so its writes take turns across all copies of
  // the server, and what a handler has checked is still true when it commits.
  var opened = db.open_from_settings(db.all_read_committed())
  opened.migrate<database.Migrations>()

  // The cores share one table, so that a limit on turns is the whole server's.
  with Slots = SlotTable.new() {
    cores.each(config.core_count(port), _ => {
      with Db = opened {
        http.serve(
          host,
          port,
          http_config,
          request => access.sign_in(request, admin_token),
          http.json_errors,
          add_routes,
        )
      }
    })
  }
}
