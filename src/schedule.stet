// The time that a sewer's calendar gives her before the parade. A day is its Date's `day_number`.
import time { DayNumber }
import ./ledger { Amount }

pub type Minutes = Int where 0 <= it <= 24 * 60

// Monday comes first.
pub type Week = [Minutes; 7]

// The days that are left, which are the same for everyone.
pub data Season {
  today: DayNumber,
  parade: DayNumber,
  repair_days: Amount = 0,
  days_off: Set<Int> = Set(),
}

// `dates` has the minutes that she has set for single days.
pub data Calendar { season: Season, week: Week, dates: Map<Int, Minutes> = Map() }

// Day 0 was a Thursday.
fn usual_minutes(week: Week, day: Int) -> Minutes { week[(day + 3).floor_mod(7)] }

pub fn Season.is_repair_day(self, day: Int) -> Bool { @parade - @repair_days <= day < @parade }

// New sewing is planned into the days before this one.
fn Season.sewing_ends(self) -> Int {
  if @today < @parade - @repair_days { @parade - @repair_days } else { @parade }
}

pub fn Calendar.minutes_on(self, day: Int) -> Minutes {
  @dates.get(day) else if @season.days_off.has(day) { 0 } else { usual_minutes(@week, day) }
}

// What this week gives from the Monday before day 0 until this day.
fn usual_until(week: Week, day: Int) -> Int {
  (day + 3).floor_div(7) * week.sum() + week[..(day + 3).floor_mod(7)].sum()
}

// Adds up the days from today to the one before `end`. The parade may be centuries off, so this
// counts whole weeks, and then corrects for the days that differ.
fn Calendar.minutes_until(self, end: Int) -> Amount {
  today = @season.today
  if end <= today { return 0 }

  var total = usual_until(@week, end) - usual_until(@week, today)
  for day in @season.days_off {
    if today <= day < end and not @dates.has(day) { total -= usual_minutes(@week, day) }
  }

  for day, minutes in @dates {
    if today <= day < end { total += minutes - usual_minutes(@week, day) }
  }

  total
}

// Until the repair days begin, they count only for the repairs that the earlier days can't hold.
pub fn Calendar.minutes_left(self, repair_minutes: Amount) -> Amount {
  for_any_work = @minutes_until(@season.sewing_ends())
  max(for_any_work, min(repair_minutes, @minutes_until(@season.parade)))
}
