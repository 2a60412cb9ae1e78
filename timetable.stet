// What an expression calls for on each local day of a time zone, before holidays are considered.
import ./expression { Expression }
import ./firing { Cause, Firing, Reason, add_cause }
import ./time_zone { TimeZone }
import ./wall

internal data Timetable { expression: read Expression, clocks: read TimeZone }

// One or more times of day at which the expression is due on `day`, in increasing order.
internal data Batch { day: Int, times: [wall.TimeOfDay] }

// Returns the due times that fire on a day, from earliest to latest. They're the day's own, unless
// a gap reaches midnight, which carries the times in it over to the day on which it ends.
internal fn Timetable.batches_on(self, day: Int) -> List<Batch> {
  start = @start_of(day)
  end = @start_of(day + 1)

  var batches = List<Batch>()
  for due_day in max(wall.day_of(start), wall.first_day)..=day {
    if not @expression.is_due_on(due_day) { continue }
    midnight = wall.on_day(due_day, 0)
    times = times_between(@expression.times, start - midnight, end - midnight)
    if not times.is_empty() { batches.push(Batch { day: due_day, times }) }
  }

  batches
}

// Returns the firings for a day's batches, in order of time.
internal fn Timetable.firings_of(self, batches: [Batch]) -> List<Firing> {
  var firings = List<Firing>()
  for batch in batches {
    for time in batch.times {
      due = wall.on_day(batch.day, time)
      reading = @clocks.first_reaching(due)
      reason: Reason = if reading.wall == due { :on_time } else { :after_gap }
      add_cause(edit firings, reading, Cause.of(reason, batch.day, [time]))
    }
  }

  firings
}

// Returns the time of day from which a gap carries a day's times over to a later day. Where there's
// no such gap, it's the length of the day.
internal fn Timetable.carried_from(self, day: Int) -> Int {
  @start_of(day + 1) - wall.on_day(day, 0)
}

// Returns the earliest whole minute of wall time that fires on this day or a later one.
fn Timetable.start_of(self, day: Int) -> Int {
  midnight = wall.on_day(day, 0)
  var start = midnight
  while @clocks.first_reaching(start - wall.minute_seconds).wall >= midnight {
    start -= wall.minute_seconds
  }

  start
}

// Returns those of the sorted times that are at least `from` and less than `until`.
internal fn times_between(times: [wall.TimeOfDay], from: Int, until: Int) -> [wall.TimeOfDay] {
  rest = times[times.partition_point(time => time < from)..]
  rest[..rest.partition_point(time => time < until)]
}
