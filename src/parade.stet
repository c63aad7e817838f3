// The date that all the work is for, and the workshop's days off and repair days before it.
import error
import json { Json }
import sql { Row }
import time { Date }
import server/db { Tx }
import server/http
import server/verbs { Verbs }
import ./access { Coordinator, User }
import ./api { max_days }
import ./ledger { Amount }
import ./schedule { Season }

pub fn add_routes(edit router: http.Router<Text>) {
  router.query("GET /parade", current)
  router.change("PUT /parade", set_season)
}

data Stored is Row { date: Date, today: Date, days_off: List<Date>, repair_days: Amount }

fn load(edit tx: Tx, user: User) -> Stored {
  tx.one<Stored>("""
    select date, (now() at time zone 'America/Sao_Paulo')::date as today, days_off, repair_days
    from {access.parade(user)}
    """)
    else fail error.conflict("Set the parade's date first.", code: "no_parade")
}

pub fn load_season(edit tx: Tx, user: User) -> Season {
  stored = load(edit tx, user)
  Season {
    today: stored.today.day_number(),
    parade: stored.date.day_number(),
    repair_days: stored.repair_days,
    days_off: Set.of(stored.days_off.map(date => Int(date.day_number()))),
  }
}

// `days_left` counts every day from today to the eve of the parade, whether or not anyone sews.
pub data Parade { date: Date, days_left: Amount, days_off: List<Date>, repair_days: Amount }
pub Parade is Json

pub fn current(user: User, edit tx: Tx) -> Parade {
  Stored { date, today, days_off, repair_days } = load(edit tx, user)
  Parade { date, days_left: max(date.day_number() - today.day_number(), 0), days_off, repair_days }
}

type DaysOff = List<Date> where it.size <= max_days, "must have at most 366 dates"
type RepairDays = Int where 0 <= it <= 60

// What's left out keeps its value. A null is refused, since it could as well mean to clear it.
data NewSeason { date: Date, days_off: DaysOff? = none, repair_days: RepairDays? = none }
NewSeason is Json { null_is_none = false }

fn set_season(by: Coordinator, edit tx: Tx, new: NewSeason) {
  tx.execute("""
    insert into {access.parade(by.user)} (date) values ({new.date})
    on conflict (id) do update set date = excluded.date
    """)
  if new.days_off is some(dates) {
    in_order = Set.of(dates).keys().sorted()
    tx.must_change("update {access.parade(by.user)} set days_off = {in_order}::date[]")
  }

  if new.repair_days is some(days) {
    tx.must_change("update {access.parade(by.user)} set repair_days = {days}")
  }
}
