// Weeks run from Monday to Sunday in UTC, so each draft is new in exactly one.
import time { Date }

pub type Week { pub readonly monday: Date }

// Counts the weeks since 1970, which began on a Thursday.
spec fn week_number(moment: Moment) -> Int {
  (moment.micros().floor_div(86_400_000_000) + 3).floor_div(7)
}

// The feed's claims say "that week" by `has`, so this says what it means without it.
pub proof fn has_monday_to_sunday(day: Date, moment: Moment) {
  claim if Week.around(day) is some(week) {
    week.has(moment) == (week_number(moment) == week_number(day.start_of_day()))
  } else {
    day.year == 0
  }
}

// Returns none if the week would begin before the calendar does, in the year 0.
pub fn Week.around(day: Date) -> Week? { Week { monday: try day.plus_days(1 - day.weekday()) } }

pub fn Week.has(self, moment: Moment) -> Bool {
  start = @monday.start_of_day()
  start <= moment and moment < start + 7 * 24h
}

test "a week has its Monday's first moment and its Sunday's last" {
  day = each("2027-03-01", "2027-03-04", "2027-03-07")
  week = Week.around(Date.parse(day) else panic("a date")) else panic("a week")
  monday = time.parse("2027-03-01T00:00:00Z") else panic("a time")
  expect week.has(monday) and week.has(monday + 168h - 1ms)
  expect not week.has(monday - 1ms) and not week.has(monday + 168h)
}
