// What the accounting starts from, as plain values.
import time

// Days are counted from 1970-01-01. Every range of them includes both its first and its last.
pub type Day = time.DayNumber

// The last day of whatever has no end, which is 9999-12-31.
pub const end_of_time: Day = 2_932_896

pub type PersonId = distinct Int
pub type RestDays = Int where 0 <= it <= 36_500
