import time { Date }

// It's a Monday, as in the scenes.
const today = (Date.of(2027, 3, 1) else panic("it's a date")).day_number()

fn every_day(minutes: Minutes, days_left: Int, repair_days: Amount = 0) -> Calendar {
  Calendar { season: Season { today, parade: today + days_left, repair_days }, week: [minutes; 7] }
}

test "her own date comes before a day off, and that before her week" {
  var ana = Calendar { ..every_day(0, 7), week: [1, 2, 3, 4, 5, 6, 7] }
  ana.season.days_off.extend([today + 1, today + 2])
  ana.dates[today + 2] = 200
  expect List.filled_by(7, at => ana.minutes_on(today + at)) == [1, 0, 200, 4, 5, 6, 7]
  expect ana.minutes_left(0) == 223
}

test "repair days hold only the repairs that spill, until they begin" {
  ana = every_day(100, days_left: 3, repair_days: 2)
  expect [0, 100, 101, 300, 301].map(repairs => ana.minutes_left(repairs))
    == [100, 100, 101, 300, 300]
  expect every_day(100, days_left: 3, repair_days: each(3, 4, 60)).minutes_left(0) == 300
}

test "a parade that's far off counts every day, and one that has come counts none" {
  expect every_day(1440, days_left: 2_900_000).minutes_left(0) == 1440 * 2_900_000
  expect every_day(1440, each(0, -1, -700_000), each(0, 60)).minutes_left(each(0, 20)) == 0
}

type Near = Int where -5 <= it <= 30
type Start = Int where -40 <= it <= 40
type Needed = Int where 0 <= it <= 20_000

// Its days are counted from today, which is on either side of day 0.
data Drawn {
  today: Start,
  parade: Near,
  repair_days: Near,
  week: Week,
  days_off: List<Near>,
  dates: List<(Near, Minutes)>,
}

fn Drawn.calendar(self) -> Calendar {
  season = Season {
    today: @today,
    parade: @today + @parade,
    repair_days: max(@repair_days, 0),
    days_off: Set.of(@days_off.map(day => @today + day)),
  }

  var calendar = Calendar { season, week: @week }
  for (day, minutes) in @dates { calendar.dates[@today + day] = minutes }
  calendar
}

// Each day's minutes, from today to the parade's eve.
fn Drawn.days(self) -> List<Int> {
  List.filled_by(max(@parade, 0), day => {
    if @dates.last_where(date => date.0 == day) is some(own) { return Int(own.1) }
    if @days_off.any(off => off == day) { return 0 }
    @week[Date.from_day_number(@today + day).weekday() - 1]
  })
}

test "her time is what going through the days one at a time gives" (drawn: Drawn, repairs: Needed) {
  (days, calendar) = (drawn.days(), drawn.calendar())
  for day, minutes in days { expect calendar.minutes_on(drawn.today + day) == minutes }

  kept = days.last_items(max(drawn.repair_days, 0))
  earlier = days[..days.size - kept.size]
  spill = max(repairs - earlier.sum(), 0)
  expect calendar.minutes_left(repairs)
    == if earlier.is_empty() { days.sum() } else { earlier.sum() + min(spill, kept.sum()) }
}

test "she finishes on the day that going through them one at a time reaches" (
  drawn: Drawn,
  minutes: Needed,
) {
  var left = Int(minutes), expected: Int? = none
  for day, hers in drawn.days() {
    if 0 < left <= hers { expected = drawn.today + day }
    left -= hers
  }

  expect drawn.calendar().finishes_on(minutes).map(day => Int(day)) == expected
}

test "a finish that's centuries off is found, and the parade's own day is too late" {
  ana = every_day(1, days_left: 2_900_000)
  expect ana.finishes_on(2_900_000) == today + 2_899_999 and ana.finishes_on(2_900_001) is none
  expect ana.finishes_on(1) == today and ana.finishes_on(0) is none
}
