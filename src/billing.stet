// Billing months. Each begins at midnight UTC on its mirror's reset day.
import time

pub type ResetDay = Int where 1 <= it <= 31

// `ends` is the first moment of the next month.
pub data Month { begins: Moment, ends: Moment }

// Returns the billing month that `now` is in. If a calendar month is too short for the reset day,
// the allowance resets on its last day.
pub fn month_at(now: Moment, reset_day: ResetDay) -> Month {
  claim result.begins <= now < result.ends

  today = time.date(now)
  back = if now < reset_in(today, 0, reset_day) { 1 } else { 0 }
  Month { begins: reset_in(today, -back, reset_day), ends: reset_in(today, 1 - back, reset_day) }
}

fn reset_in(today: time.Date, months_ahead: Int, reset_day: ResetDay) -> Moment {
  date = today.plus_months(months_ahead) else panic("billing stays within the years 0 to 9999")
  date.with_day(reset_day).start_of_day()
}
