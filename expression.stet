// Cron expressions, read as the days on which they're due and the times of day on each.
//
// The syntax is that of the zone library's Cron. It's only ever asked about UTC, which stands for a
// wall clock, since its own rule for clock changes lets `0 * * * *` fire twice in a repeated hour.
import time
import zone
import ./wall

// An expression can only tell dates apart by their month, day and weekday, and by the length of the
// month. So counting a leap year's February as a thirteenth month, there are this many kinds.
const date_kinds = 13 * 31 * 7

// The 28 years from 1970 have every kind of date.
const last_sample_year = 1997

pub type Expression {
  cron: zone.Cron,
  // Whether it's due on each kind of date. Cron itself takes longer to say, the rarer that is.
  due_kinds: List<Bool>,
  // The same on every day that's due, in increasing order.
  internal readonly times: List<wall.TimeOfDay>,
} where due_kinds.size == date_kinds
  claim wall.are_sorted(@times)

pub type ExpressionError = malformed(zone.CronError) | never_fires

pub ExpressionError is Shown {
  fn text(self) -> Text {
    match self {
      :malformed(error) => "{error}"
      :never_fires => "the expression can never fire, since no date matches it"
    }
  }
}

// Reads five fields (minute, hour, day of the month, month and weekday), or a shorthand such as
// @daily. An expression that no date matches, such as "0 0 31 2 *", is refused.
pub fn Expression.parse(text: Str) -> Expression fails ExpressionError {
  cron = zone.parse_cron(text) catch error { fail :malformed(error) }
  utc = zone.Zone.new_utc()

  // This searches many whole cycles of the calendar, so it makes no difference where it starts.
  first = cron.next(utc, Moment.epoch() - 1ms) else fail :never_fires
  Expression { cron, due_kinds: due_kinds(cron, utc, first), times: due_times(cron, utc, first) }
}

// Lists the times of day that are due, given the first time on some day.
fn due_times(cron: zone.Cron, utc: zone.Zone, first: Moment) -> List<wall.TimeOfDay> {
  claim wall.are_sorted(result)

  midnight = time.date(first).start_of_day()
  var times = List<wall.TimeOfDay>(), due = first
  for seconds in 0..wall.day_seconds by wall.minute_seconds {
    if midnight + 1s * seconds != due { continue }
    times.push(seconds)
    due = cron.next(utc, due) else break
  }

  times
}

// Marks the kinds of date that are due, given the first time in the sample years.
fn due_kinds(cron: zone.Cron, utc: zone.Zone, first: Moment) -> List<Bool> {
  claim result.size == date_kinds

  var is_due = List.filled(date_kinds, false), date = time.date(first)
  while date.year <= last_sample_year {
    // If this kind has been met, so has a month just like this one, and the rest is known too.
    known_until = if is_due[kind_of(date)] { date.year_month().last_day() } else { date }
    is_due[kind_of(date)] = true
    date = time.date(cron.next(utc, known_until.start_of_day() + 24h - 1ms) else break)
  }

  is_due
}

fn kind_of(date: time.Date) -> Int {
  claim 0 <= result < date_kinds

  month: Int = if time.days_in_month(date.year, date.month) == 29 { 13 } else { date.month }
  ((month - 1) * 31 + date.day - 1) * 7 + date.weekday() - 1
}

pub Expression is Shown {
  fn text(self) -> Text { "{@cron}" }
}

internal fn Expression.is_due_on(self, day: time.DayNumber) -> Bool {
  @due_kinds[kind_of(time.Date.from_day_number(day))]
}

// Whether the expression calls for a wall time.
internal spec fn Expression.is_due(self, due: Int) -> Bool {
  day = due.floor_div(wall.day_seconds)
  wall.first_day <= day <= wall.last_day
    and @is_due_on(day)
    and any time in @times { time == due.floor_mod(wall.day_seconds) }
}
