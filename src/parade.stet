// The date that all the work is for.
import error
import json { Json }
import sql { Row }
import time { Date }
import server/db { Tx }
import server/http
import server/verbs { Verbs }
import ./access { Coordinator, User }
import ./ledger { Amount }

pub fn add_routes(edit router: http.Router<Text>) {
  router.query("GET /parade", current)
  router.change("PUT /parade", set_date)
}

// Sewing days run from today to the eve of the parade.
pub data Parade { date: Date, days_left: Amount }
pub Parade is Json
Parade is Row

pub fn current(user: User, edit tx: Tx) -> Parade {
  tx.one<Parade>("""
    select date, greatest(date - (now() at time zone 'America/Sao_Paulo')::date, 0) as days_left
    from {access.parade(user)}
    """)
    else fail error.conflict("Set the parade's date first.", code: "no_parade")
}

data NewDate is Json { date: Date }

fn set_date(by: Coordinator, edit tx: Tx, new: NewDate) {
  tx.execute("""
    insert into {access.parade(by.user)} (date) values ({new.date})
    on conflict (id) do update set date = excluded.date
    """)
}
