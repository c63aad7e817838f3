// Follows costume materials out to home sewers and back as finished pieces. Any number of copies
// can share the database. NOTES.md lists the rules, and README.md says what checks each of them.

import cores
import keys
import settings
import system
import server/config
import server/db { Db, Tx }
import server/http
import ./access
import ./accounts
import ./api
import ./calendars
import ./checks
import ./counts
import ./database
import ./designs
import ./holdings
import ./materials
import ./moves
import ./outlook
import ./parade
import ./payments
import ./pieces
import ./plans
import ./repairs
import ./sewers

// Only these write to the database. Each takes a caller whose role is proved, or has a
// `proved require` about it, so give one of those to any function that's added here.
claim never uses Db.write except [
  accounts.add_account,
  accounts.replace_token,
  accounts.revoke_token,
  calendars.set_dates,
  checks.check_pieces,
  designs.add_design,
  holdings.record,
  materials.add_material,
  materials.change_stock,
  materials.deliver,
  moves.make,
  parade.set_season,
  payments.pay,
  pieces.add,
  pieces.advance,
  repairs.pass_on,
  sewers.add_sewer,
  sewers.set_time,
]

// These handlers change holdings, and each records all of its materials in one call. With a call
// for each material, a large request takes so many trips to the database that it runs out of time.
claim before holdings.record inside counts.count,
    holdings.issue,
    holdings.take_back,
    moves.move_work,
    pieces.hand_in,
    plans.make_moves {
  holdings.record never called
}

fn add_routes(edit router: http.Router<Text>) {
  accounts.add_routes(edit router)
  materials.add_routes(edit router)
  sewers.add_routes(edit router)
  holdings.add_routes(edit router)
  counts.add_routes(edit router)
  designs.add_routes(edit router)
  pieces.add_routes(edit router)
  checks.add_routes(edit router)
  repairs.add_routes(edit router)
  payments.add_routes(edit router)
  parade.add_routes(edit router)
  calendars.add_routes(edit router)
  outlook.add_routes(edit router)
  moves.add_routes(edit router)
  plans.add_routes(edit router)
  router.health("/healthz", () => true)
}

// HOSTS lists the names that the server answers to, and DATABASE_URL names the database.
pub fn main() {
  system.private_file_modes()  // so that this machine's other users can't read what it saves
  host = settings.host("HOST") else "127.0.0.1"
  port = settings.port("PORT") else 8080
  admin_token = Keys.get("ADMIN_TOKEN") else fail config.invalid("ADMIN_TOKEN", "it isn't set")
  if not keys.has_min_size(admin_token, 16) {
    fail config.invalid("ADMIN_TOKEN", "it's under 16 bytes, so it could be guessed")
  }

  http_config = http.Config { max_body: 65_536 }

  // Check the settings first, since a migration can't be undone.
  http_config.validate(host)

  // Transactions behave as if they ran one at a time, across all copies of the server. So what a
  // handler has checked is still true when it commits.
  var opened = db.open_from_settings(db.all_serializable())

  // A large plan's moves take seconds, and conflict with most other writes. They only get through
  // if those wait for them, which they won't do for a transaction that takes longer than this.
  opened.max_write_pause = 15s
  opened.migrate<database.Migrations>()

  // Up to four cores serve requests. They share what's created above, and the database's
  // connections. Each has its own copy of anything that's created inside this call.
  cores.each(config.core_count(port), _ => {
    with Db = opened {
      http.serve(
        host,
        port,
        http_config,
        request => access.sign_in(request, admin_token),
        http.json_errors,
        add_routes,
        order: api.NoQueryOnWrites {},
      )
    }
  })
}
