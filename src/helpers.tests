// Helpers that the tests of several modules use.
import time { Date }
import ./harbor { Harbor }
import ./logbook

pub fn day(text: Str) -> Date { Date.parse(text) else panic("that's a date") }

pub fn days_after(date: Date, days: Int) -> Date {
  date.plus_days(days) else panic("the calendar is long enough")
}

pub fn harbor_of(log: Str) -> Harbor { logbook.follow(logbook.lines_of("log", log)) }

// Wear for tests to draw, in tenths of a millimeter: in one spell, and before the log begins.
pub type Loss = Int where 0 <= it <= 15
pub type TenthsLost = Int where 0 <= it < 40
