// Dates by the device's calendar.
import calls
import locale
import time

pub fn local_today() -> time.Date {
  locale.local_date(Clock.now()) else panic("the device's clock is within the calendar")
}

// The server doesn't know the family's time zone, so it lets tomorrow through late in the day.
pub fn check_has_come(day: time.Date, field: Str) {
  if day > local_today() {
    fail calls.invalid("That date hasn't come yet.", field: field)
  }
}
