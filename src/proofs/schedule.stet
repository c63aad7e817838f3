// Lemmas for the claims about a sewer's time.
part of schedule

spec fn exact_usual_until(week: Week, day: Int) -> Int {
  (day + 3).floor_div(7) * week.sum() + week[..(day + 3).floor_mod(7)].sum()
}

spec fn exact_usual(week: Week, day: Int) -> Int { week[(day + 3).floor_mod(7)] }

proof fn week_goes_on(week: Week, day: Int) {
  claim exact_usual_until(week, day + 1) == exact_usual_until(week, day) + exact_usual(week, day)
}

// How much more these days have than her week gives them, for those from `start` until `end`.
spec fn corrections(calendar: Calendar, days: [Int], start: Int, end: Int) -> Int {
  days.sum(day => if start <= day < end {
    exact_day(calendar, day) - exact_usual(calendar.week, day)
  } else {
    0
  })
}

proof fn corrects_one_more(calendar: Calendar, days: [Int], start: Int, last: Int) {
  require start <= last,
    every i in 0..days.size {
      every j in 0..i { days[j] != days[i] }
    }

  claim corrections(calendar, days, start, start) == 0
  claim corrections(calendar, days, start, last + 1)
    == corrections(calendar, days, start, last)
      + (if days.has(last) {
        exact_day(calendar, last) - exact_usual(calendar.week, last)
      } else {
        0
      })

  if days.size > 0 {
    corrects_one_more(calendar, days[..days.size - 1], start, last)
  }
}

proof fn only_these_differ(calendar: Calendar, days: [Int], start: Int, end: Int) {
  require start <= end,
    every i in 0..days.size {
      every j in 0..i { days[j] != days[i] }
    }

  require every day: Int {
    days.has(day) or exact_day(calendar, day) == exact_usual(calendar.week, day)
  }

  decreases end - start
  claim exact_days(calendar, start, end)
    == exact_usual_until(calendar.week, end)
      - exact_usual_until(calendar.week, start)
      + corrections(calendar, days, start, end)

  corrects_one_more(calendar, days, start, max(end - 1, start))
  if start < end {
    only_these_differ(calendar, days, start, end - 1)
    week_goes_on(calendar.week, end - 1)
  }
}

proof fn days_alike(calendar: Calendar, start: Int, end: Int, minutes: Int) {
  require every day: Int { exact_day(calendar, day) == minutes }
  decreases end - start
  claim exact_days(calendar, start, end) == minutes * max(end - start, 0)

  if start < end { days_alike(calendar, start, end - 1, minutes) }
}
