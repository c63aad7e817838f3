// The time that a sewer's calendar gives her before the parade. A day is its Date's `day_number`.
import time { DayNumber }
import ./ledger { Amount }

part proofs/schedule

pub type Minutes = Int where 0 <= it <= 24 * 60

// Monday comes first.
pub type Week = [Minutes; 7]

// The days that are left, which are the same for everyone.
pub data Season {
  today: DayNumber,
  parade: DayNumber,
  repair_days: Amount = 0,
  days_off: Set<Int> = Set(),
}

// `dates` has the minutes that she has set for single days.
pub data Calendar { season: Season, week: Week, dates: Map<Int, Minutes> = Map() }

// A day's minutes are her own if she has set them, then 0 on a day off, and otherwise her week's.
spec fn exact_day(calendar: Calendar, day: Int) -> Int {
  if calendar.dates.get(day) is some(own) { return own }
  if calendar.season.days_off.has(day) { return 0 }
  calendar.week[(day - 4).floor_mod(7)]  // Day 4 was a Monday.
}

// It leaves out the day `end`.
spec fn exact_days(calendar: Calendar, start: Int, end: Int) -> Int {
  range_list(start, end).sum(day => exact_day(calendar, day))
}

// Day 0 was a Thursday.
fn usual_minutes(week: Week, day: Int) -> Minutes { week[(day + 3).floor_mod(7)] }

pub fn Season.is_repair_day(self, day: Int) -> Bool { @parade - @repair_days <= day < @parade }

// New sewing is planned into the days before this one.
fn Season.sewing_ends(self) -> Int {
  if @today < @parade - @repair_days { @parade - @repair_days } else { @parade }
}

pub fn Calendar.minutes_on(self, day: Int) -> Minutes {
  claim result == exact_day(self, day)

  @dates.get(day) else if @season.days_off.has(day) { 0 } else { usual_minutes(@week, day) }
}

// What this week gives from the Monday before day 0 until this day.
fn usual_until(week: Week, day: Int) -> Int {
  claim result == exact_usual_until(week, day)

  (day + 3).floor_div(7) * week.sum() + week[..(day + 3).floor_mod(7)].sum()
}

// Adds up the days from today to the one before `end`. The parade may be centuries off, so this
// counts whole weeks, and then corrects for the days that differ.
fn Calendar.minutes_until(self, end: Int) -> Amount {
  claim result == exact_days(self, @season.today, end)

  today = @season.today
  if end <= today { return 0 }

  unusual = @dates.keys() + @season.days_off.keys().filter(day => not @dates.has(day))
  proof only_these_differ(self, unusual, today, end)
  correction = unusual.sum(day => {
    if today <= day < end { @minutes_on(day) - usual_minutes(@week, day) } else { 0 }
  })

  usual_until(@week, end) - usual_until(@week, today) + correction
}

// Until the repair days begin, they count only for the repairs that the earlier days can't hold.
pub fn Calendar.minutes_left(self, repair_minutes: Amount) -> Amount {
  spec today = @season.today
  spec parade = @season.parade
  spec repairs_begin = parade - @season.repair_days
  spec earlier = exact_days(self, today, repairs_begin)
  claim if today < repairs_begin {
    spill = max(repair_minutes - earlier, 0)
    result == earlier + min(spill, exact_days(self, repairs_begin, parade))
  } else {
    result == exact_days(self, today, parade)
  }

  // She's never counted on for a minute that her calendar doesn't give.
  claim result <= exact_days(self, today, parade)

  // Any sewing that fits beside her repairs is done before the repair days, and so are the repairs.
  claim if today < repairs_begin and result > repair_minutes { result <= earlier }

  // Keeping days for repairs never leaves her short of time for them.
  claim if repair_minutes <= exact_days(self, today, parade) { repair_minutes <= result }

  // If every day is alike, it's her minutes a day times the days that are left.
  claim if @season.repair_days == 0
      and @season.days_off.is_empty()
      and @dates.is_empty()
      and @week.all(minutes => minutes == @week[0]) {
    result == @week[0] * max(parade - today, 0)
  } by {
    days_alike(self, today, parade, @week[0])
  }

  for_any_work = @minutes_until(@season.sewing_ends())
  max(for_any_work, min(repair_minutes, @minutes_until(@season.parade)))
}

// The first day by which her calendar, repair days included, adds up to these minutes.
pub fn Calendar.finishes_on(self, minutes: Amount) -> DayNumber? {
  spec today = @season.today
  claim (result is none) == (minutes == 0 or exact_days(self, today, @season.parade) < minutes)
  claim if result is some(day) {
    today <= day < @season.parade
      and exact_days(self, today, day) < minutes <= exact_days(self, today, day + 1)
  }

  if minutes == 0 or @minutes_until(@season.parade) < minutes { return none }

  var first: Int = @season.today, last: Int = @season.parade - 1
  while first < last {
    invariant today <= first <= last < @season.parade

    // The days before `first` are too few, and those through `last` are enough.
    invariant exact_days(self, today, first) < minutes <= exact_days(self, today, last + 1)

    middle = first + (last - first) / 2
    if @minutes_until(middle + 1) < minutes { first = middle + 1 } else { last = middle }
  }

  first
}
