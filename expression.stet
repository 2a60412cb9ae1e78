// Cron expressions, read as the days on which they're due and the times of day on each.
//
// The syntax is that of the zone library's Cron. It's only ever asked about UTC, which stands for a
// wall clock, since its own rule for clock changes lets `0 * * * *` fire twice in a repeated hour.
import time
import zone
import ./wall

// Dates and their weekdays repeat every 400 years.
const cycle_days = 146_097

pub type Expression {
  cron: zone.Cron,
  utc: zone.Zone,
  // The same on every day that's due, in increasing order.
  internal readonly times: List<wall.TimeOfDay>,
}
  claim wall.are_sorted(@times)

pub type ExpressionError = malformed(zone.CronError) | never_fires

pub ExpressionError is Shown {
  fn text(self) -> Text {
    match self {
      :malformed(error) => "{error}"
      :never_fires => "the expression can never fire, since no date matches it"
    }
  }
}

// Reads five fields (minute, hour, day of the month, month and weekday), or a shorthand such as
// @daily. An expression that no date matches, such as "0 0 31 2 *", is refused.
pub fn Expression.parse(text: Str) -> Expression fails ExpressionError {
  cron = zone.parse_cron(text) catch error { fail :malformed(error) }
  utc = zone.Zone.new_utc()

  // This searches many whole cycles, so it makes no difference where it starts.
  due = cron.next(utc, Moment.epoch()) else fail :never_fires
  midnight = time.date(due).start_of_day()

  var times = List<wall.TimeOfDay>()
  for seconds in 0..wall.day_seconds by wall.minute_seconds {
    if cron.fires_exactly_at(utc, midnight + 1s * seconds) { times.push(seconds) }
  }

  Expression { cron, utc, times }
}

pub Expression is Shown {
  fn text(self) -> Text { "{@cron}" }
}

internal fn Expression.is_due_on(self, day: Int) -> Bool {
  // Cron never fires at the first instant of the year 0, so it's asked about a like day after 1970.
  like_day = day.floor_mod(cycle_days)
  @cron.fires_exactly_at(@utc, Moment.from_seconds(wall.on_day(like_day, @times[0])))
}
