// The ship's forty years, counted in days from her launch.
import time

pub const launch_year = 1954
pub const years = 40
pub const last_day = 14_610

pub type Day = Int where 0 <= it <= last_day

const launch = time.Date { year: launch_year, month: 1, day: 1 }

const months: List<Text> = [
  "January", "February", "March", "April", "May", "June", "July", "August", "September", "October",
  "November", "December",
]

pub fn day_of(year: Int, month: Int, day: Int) -> Day {
  date = time.Date.of(year, month, day) else panic("there is no such date")
  date.day_number() - launch.day_number()
}

// Returns none for a date that's outside the forty years.
pub fn day_on(date: time.Date) -> Day? { Day.of(date.day_number() - launch.day_number()) }

pub fn date_of(day: Day) -> time.Date { time.Date.from_day_number(launch.day_number() + day) }

pub fn date_text(day: Day) -> Text {
  date = date_of(day)
  "{date.day} {months[date.month - 1]} {date.year}"
}

expect date_text(0) == "1 January 1954"
expect date_text(last_day) == "1 January {launch_year + years}"
expect date_text(day_of(1972, 2, 29)) == "29 February 1972"
