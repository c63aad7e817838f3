// Each sewer's calendar: her week, her own dates, and the workshop's.
import error
import json { Json }
import sql { Row }
import time { Date }
import server/db { Tx }
import server/http
import server/verbs { Verbs }
import ./access { SewerOrCoordinator, User }
import ./api { Items, max_days }
import ./parade
import ./schedule { Calendar, Minutes, Week }
import ./sewers

pub fn add_routes(edit router: http.Router<Text>) {
  router.query("GET /sewers/:id/calendar", show_calendar)
  router.change("PUT /sewers/:id/calendar", set_dates)
}

data Usual is Row { id: Int, week: Week }
data Own is Row { sewer_id: Int, date: Date, minutes: Minutes }

// Returns these sewers' calendars by id, and leaves out any that there's no record of.
pub fn load(edit tx: Tx, user: User, ids: [Int]) -> Map<Int, Calendar> {
  season = parade.load_season(edit tx, user)
  weeks = tx.all<Usual>("""
    select id, coalesce(week, array_fill(minutes_per_day, array[7])) as week
    from {access.sewers(user)} where id = any({ids})
    """)
  var loaded = Map.of(weeks, row => (row.id, Calendar { season, week: row.week }))

  dates = tx.all<Own>("""
    select sewer_id, date, minutes from {access.sewer_dates(user)}
    where sewer_id = any({ids})
      and date >= {Date.from_day_number(season.today)} and date < {Date.from_day_number(season.parade)}
    """)
  for row in dates {
    loaded[row.sewer_id].dates[row.date.day_number()] = row.minutes
  }

  loaded
}

pub fn load_one(edit tx: Tx, user: User, id: Int) -> Calendar {
  sewers.check_exists(edit tx, user, id)
  load(edit tx, user, [id])[id]
}

data Day is Json { date: Date, minutes: Minutes, is_repair_day: Bool }

fn show_calendar(user: User, edit tx: Tx, id: Int) -> Items<Day> {
  calendar = load_one(edit tx, user, id)
  season = calendar.season
  var items = List<Day>()
  for day in season.today..min(season.parade, season.today + max_days) {
    items.push(Day {
      date: Date.from_day_number(day),
      minutes: calendar.minutes_on(day),
      is_repair_day: season.is_repair_day(day),
    })
  }

  Items { items }
}

// Both ends are included. `minutes` has to be sent, and null clears those days.
data NewDates is Json { from: Date, to: Date, minutes: Minutes?? }

fn set_dates(by: SewerOrCoordinator, edit tx: Tx, id: Int, new: NewDates) {
  sent = error.check_field("minutes", new.minutes, "is needed, and may be null")
  if not (0 <= new.to.day_number() - new.from.day_number() < max_days) {
    fail error.bad_request("The range has to have 1 to {max_days} days.")
  }

  sewers.check_exists(edit tx, by.user, id)
  if sent is some(minutes) {
    tx.execute("""
      insert into {access.sewer_dates(by.user)} (sewer_id, date, minutes)
      select {id}, day, {minutes} from unnest({new.from.through(new.to)}::date[]) as day
      on conflict (sewer_id, date) do update set minutes = excluded.minutes
      """)
  } else {
    tx.execute("""
      delete from {access.sewer_dates(by.user)}
      where sewer_id = {id} and date between {new.from} and {new.to}
      """)
  }
}
