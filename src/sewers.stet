// The people who sew at home, and how much time each has.
import error
import format { Flat }
import json { Json }
import sql { Row }
import server/db { Page, Tx }
import server/http { Created }
import server/verbs { Verbs }
import ./access { Coordinator, SewerOrCoordinator, User }
import ./accounts
import ./api { Added, Name, Paging }
import ./schedule { Minutes, Week }

pub fn add_routes(edit router: http.Router<Text>) {
  router.read("GET /sewers", list_sewers)
  router.change("POST /sewers", add_sewer)
  router.change("PUT /sewers/:id/time", set_time)
}

// `minutes_per_day` is null if the days of her week differ.
data Listed is Row { id: Int, name: Text, minutes_per_day: Minutes?, week: Week }
Listed is Json { writes_null = true }

fn list_sewers(user: User, paging: Paging) -> Page<Listed> {
  rows: sql.Rows<Listed> = """
    select id, name, minutes_per_day, coalesce(week, array_fill(minutes_per_day, array[7])) as week
    from {access.sewers(user)} join {access.accounts(user)} using (id)
    """
  db.page<Listed>(rows, "id", paging.page())
}

// It's 0 on every day for someone who is ill or has dropped out.
data Time is Json { minutes_per_day: Minutes? = none, week: Week? = none }

fn Time.as_week(self) -> Week {
  match (@minutes_per_day, @week) {
    (some(minutes), none) => [minutes; 7]
    (none, some(week)) => week
    else => fail error.bad_request("Send exactly one of minutes_per_day and week.")
  }
}

// It's none if the days differ, and only then is the week itself stored.
fn per_day(week: Week) -> Minutes? {
  if week.all(day => day == week[0]) { week[0] } else { none }
}

data NewSewer is Json { name: Name, time: Flat<Time> }

fn add_sewer(by: Coordinator, edit tx: Tx, new: NewSewer) -> Created<Added> {
  week = new.time.value.as_week()
  added = accounts.add_account(edit tx, by, new.name, :sewer)
  tx.execute("""
    insert into {access.sewers(by.user)} (id, minutes_per_day, week)
    values ({added.id}, {per_day(week)}, case when {per_day(week) is none} then {week}::bigint[] end)
    """)
  Created(added)
}

fn set_time(by: SewerOrCoordinator, edit tx: Tx, id: Int, time: Time) {
  week = time.as_week()
  tx.must_change("""
    update {access.sewers(by.user)} set minutes_per_day = {per_day(week)},
      week = case when {per_day(week) is none} then {week}::bigint[] end
    where id = {id}
    """)

  // This is how someone leaves, so no date of hers should go on drawing work to her. They stay set,
  // so that if she comes back, her week doesn't fill the days that she'll be away.
  if per_day(week) == 0 {
    tx.execute("update {access.sewer_dates(by.user)} set minutes = 0 where sewer_id = {id}")
  }
}

// Fails with 404 unless there's such a sewer, and this user may see her.
pub fn check_exists(edit tx: Tx, user: User, id: Int) {
  if tx.one<Int>("select id from {access.sewers(user)} where id = {id}") is none {
    fail error.not_found("There's no sewer {id}.")
  }
}
