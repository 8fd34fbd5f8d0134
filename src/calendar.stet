// The dates that people give in records and reports.
import error
import time { Date }

// A Date may be in the year 0, which neither the calendar nor Postgres has. The message is the one
// that any other impossible date gets.
pub type CalendarDate = Date where it.year >= 1, "must be a date, such as 2026-01-02"

// This is for a date in a path, where one that doesn't fit its type would get 404.
pub fn check_date(field: Str, date: Date) {
  _ = error.check_field(field, CalendarDate.of(date), "must be a date, such as 2026-01-02")
}
