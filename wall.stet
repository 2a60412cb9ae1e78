// Times on a wall clock, as plain numbers. They count from the start of 1970 as that clock shows
// it, so every day has the same length, whatever the clocks do.
import time
import zone

pub const minute_seconds = 60
pub const day_seconds = 86_400

// The first and last days of the years 0 to 9999, which are all that a time.Date can hold.
pub const first_day = -719_528
pub const last_day = 2_932_896

// A wall time in those years.
pub type Time = Int where first_day * day_seconds <= it < (last_day + 1) * day_seconds

// A whole minute of a day, in seconds since midnight.
pub type TimeOfDay = Int where 0 <= it < day_seconds and it % minute_seconds == 0

// Returns the number of the day that a wall time is in.
pub fn day_of(wall: Int) -> Int { wall.floor_div(day_seconds) }

// Returns the wall time that is `seconds` into a day.
pub fn on_day(day: Int, seconds: Int) -> Int { day * day_seconds + seconds }

// Returns the last day of the year 9999, or going backward the first of the year 0.
pub fn edge_of_time(is_forward: Bool) -> time.DayNumber {
  if is_forward { last_day } else { first_day }
}

// Returns the last day of a day's month, or going backward its first.
pub fn edge_of_month(day: time.DayNumber, is_forward: Bool) -> time.DayNumber {
  claim is_month_edge(result, day, is_forward)

  month = time.Date.from_day_number(day).year_month()
  edge = if is_forward { month.last_day() } else { month.first_day() }
  proof month_ends(day, edge, is_forward)
  edge.day_number()
}

// Returns the date and time that a clock shows at a wall time in the years 0 to 9999.
pub fn label(wall: Int) -> zone.LocalTime {
  proved require first_day <= wall.floor_div(day_seconds) <= last_day
  claim is_label(result, wall)

  zone.LocalTime {
    date: time.Date.from_day_number(day_of(wall)),
    time: time.TimeOfDay.from_ms_since_midnight(wall.floor_mod(day_seconds) * 1000),
  }
}

// Prints a label with its offset from UTC, as in 2027-03-28T03:00:00+02:00.
pub fn with_offset(local: zone.LocalTime, offset_seconds: Int) -> Text {
  sign = if offset_seconds < 0 { "-" } else { "+" }
  size = offset_seconds.abs()
  seconds = if size % 60 == 0 { "" } else { ":{(size % 60).zero_pad(2)}" }
  "{local}{sign}{(size / 3600).zero_pad(2)}:{(size / 60 % 60).zero_pad(2)}{seconds}"
}

pub fn is_earlier(a: zone.LocalTime, b: zone.LocalTime) -> Bool {
  (a.date, a.time) < (b.date, b.time)
}

// Whether something that goes forward, or else backward, would get to `a` before `b`.
pub spec fn precedes(a: Int, b: Int, is_forward: Bool) -> Bool {
  if is_forward { a < b } else { a > b }
}

// Numbers the months in order.
pub spec fn month_of(day: Int) -> Int {
  opaque
  if not (first_day <= day <= last_day) { return -1 }
  date = time.Date.from_day_number(day)
  date.year * 12 + date.month
}

pub proof fn months_rise(a: Int, b: Int) {
  about month_of(a), month_of(b)
  claim if first_day <= a <= b <= last_day { month_of(a) <= month_of(b) }
}

// Whether `edge` is the furthest day that's in the same month as `day`.
pub spec fn is_month_edge(edge: Int, day: Int, is_forward: Bool) -> Bool {
  first_day <= edge <= last_day
    and month_of(edge) == month_of(day)
    and not precedes(edge, day, is_forward)
    and every other in first_day..last_day + 1 {
      if month_of(other) == month_of(day) { not precedes(edge, other, is_forward) }
    }
}

proof fn month_ends(day: time.DayNumber, edge: time.Date, is_forward: Bool) {
  spec date = time.Date.from_day_number(day)

  require edge.year == date.year and edge.month == date.month
  require edge.day == if is_forward { time.days_in_month(date.year, date.month) } else { 1 }

  claim is_month_edge(edge.day_number(), day, is_forward)
}

// Returns the wall time that a label stands for.
pub spec fn unlabel(local: zone.LocalTime) -> Int {
  local.date.day_number() * day_seconds + local.time.ms_since_midnight() / 1000
}

pub spec fn are_sorted(times: [TimeOfDay]) -> Bool {
  every j in 0..times.size {
    every i in 0..j { times[i] < times[j] }
  }
}

// Sorted times are at least a minute apart, so a day only has room for so many.
pub proof fn few_times(times: [TimeOfDay]) {
  require are_sorted(times)
  claim if times.last() is some(last) { times.size <= last / minute_seconds + 1 }

  if not times.is_empty() { few_times(times[..times.size - 1]) }
}

pub spec fn is_label(local: zone.LocalTime, wall: Int) -> Bool {
  local.date.day_number() == wall.floor_div(day_seconds)
    and local.time.ms_since_midnight() == wall.floor_mod(day_seconds) * 1000
}

expect "{label(on_day(first_day, 0))}" == "0000-01-01T00:00:00"
expect "{label(-1)}" == "1969-12-31T23:59:59"
expect "{label(on_day(last_day, day_seconds - 1))}" == "9999-12-31T23:59:59"
