// Each sewer's calendar: her week, her own dates, and the workshop's.
import sql { Row }
import time { Date }
import server/db { Tx }
import ./access { User }
import ./parade
import ./schedule { Calendar, Minutes, Week }

data Usual is Row { id: Int, week: Week }
data Own is Row { sewer_id: Int, date: Date, minutes: Minutes }

// Returns these sewers' calendars by id, and leaves out any that there's no record of.
pub fn load(edit tx: Tx, user: User, ids: [Int]) -> Map<Int, Calendar> {
  season = parade.load_season(edit tx, user)
  weeks = tx.all<Usual>("""
    select id, coalesce(week, array_fill(minutes_per_day, array[7])) as week
    from {access.sewers(user)} where id = any({ids})
    """)
  var loaded = Map.of(weeks, row => (row.id, Calendar { season, week: row.week }))

  dates = tx.all<Own>("""
    select sewer_id, date, minutes from {access.sewer_dates(user)}
    where sewer_id = any({ids})
      and date >= {Date.from_day_number(season.today)} and date < {Date.from_day_number(season.parade)}
    """)
  for row in dates {
    loaded[row.sewer_id].dates[row.date.day_number()] = row.minutes
  }

  loaded
}
