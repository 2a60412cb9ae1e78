// What an expression calls for on each local day of a time zone, before holidays are considered.
import time
import ./expression { Expression, Group }
import ./time_zone { Reading, TimeZone }
import ./wall

internal data Timetable { expression: read Expression, clocks: read TimeZone }

// One or more times of day at which the expression is due on `day`, in increasing order. They're
// all of its group's times, unless a gap reaches midnight.
internal data Batch { day: time.DayNumber, group: Group, times: [wall.TimeOfDay] }

// Returns the due times that fire on a day, from earliest to latest. They're the day's own, unless
// a gap reaches midnight, which carries the times in it over to the day on which it ends.
internal fn Timetable.batches_on(self, day: time.DayNumber) -> List<Batch> {
  claim never panics
  claim @all_fire_on(result, day)
  claim every batch in result { wall.are_sorted(batch.times) and not batch.times.is_empty() }
  claim every due: Int {
    have_due(result, due) == (@expression.is_due(due) and @clocks.firing_day(due) == day)
  }

  claim are_in_order(result)
  claim result.is_empty() == not @is_due_to_fire_on(day)

  start = @start_of(day)
  var batches = List<Batch>()
  for due_day in max(wall.day_of(start), wall.first_day)..day + 1 {
    invariant are_in_order(batches) and every batch in batches { batch.day < due_day }
    invariant every due: Int {
      have_due(batches, due)
        == (@expression.is_due(due)
          and @clocks.firing_day(due) == day
          and due < due_day * wall.day_seconds)
    }

    group = @expression.group_of(due_day)
    all_times = @expression.times[group]
    if all_times.is_empty() { continue }
    midnight = wall.on_day(due_day, 0)
    times = times_between(all_times, start - midnight, @start_of(day + 1) - midnight)
    if not times.is_empty() { batches.push(Batch { day: due_day, group, times }) }
  }

  prove if batches.first() is some(batch) {
    have_due(batches, batch.day * wall.day_seconds + batch.times[0])
  }

  batches
}

// Returns the time of day from which a gap carries a day's times over to a later day. Where there's
// no such gap, it's the length of the day.
internal fn Timetable.carried_from(self, day: time.DayNumber) -> Int {
  claim result <= wall.day_seconds
  claim every time: wall.TimeOfDay {
    (time < result) == (@clocks.firing_day(day * wall.day_seconds + time) == day)
  }

  @start_of(day + 1) - wall.on_day(day, 0)
}

// Returns the times of day that a move can keep on a business day: those from the first result to
// before the second. `met` is the first of the day's own firings that it would meet, if there is
// one.
internal fn Timetable.free_times(
  self,
  day: time.DayNumber,
  met: Reading?,
  is_forward: Bool,
) -> (Int, Int) {
  proved require if met is some(reading) {
    @clocks.first_reaches(reading.instant, reading.wall)
      and reading.wall == @clocks.shown_at(reading.instant)
      and reading.wall.floor_div(wall.day_seconds) == day
  }

  claim never panics
  claim result.0 <= max(result.1, 0)
  claim every time: wall.TimeOfDay {
    target = day * wall.day_seconds + time
    (result.0 <= time < result.1)
      == (@clocks.firing_day(target) == day
        and if met is some(reading) {
          wall.precedes(@clocks.instant_of(target), reading.instant, is_forward)
        } else {
          true
        })
  }

  reading = met else return (0, @carried_from(day))
  midnight = wall.on_day(day, 0)
  if is_forward { return (0, @first_minute_for(reading.wall) - midnight) }

  until = @carried_from(day)
  (min(reading.wall - midnight + 1, until), until)
}

// Returns the earliest whole minute of wall time that fires on this day or a later one.
fn Timetable.start_of(self, day: Int) -> Int {
  proved require wall.first_day <= day <= wall.last_day + 1
  claim never panics
  claim result <= day * wall.day_seconds and result % wall.minute_seconds == 0
  claim every due: Int {
    if due % wall.minute_seconds == 0 { (due >= result) == (@clocks.firing_day(due) >= day) }
  }

  @first_minute_for(wall.on_day(day, 0))
}

// Returns the earliest whole minute of wall time that fires when the clocks show `shown` or later.
// It's only before `shown` if there's a gap.
fn Timetable.first_minute_for(self, shown: Int) -> Int {
  proved require shown.abs() <= 1 << 59
  claim never panics
  claim result < shown + wall.minute_seconds and result % wall.minute_seconds == 0
  claim result >= shown - 3 * time_zone.max_offset
  claim every due: Int {
    if due % wall.minute_seconds == 0 {
      (due >= result) == (@clocks.shown_at(@clocks.instant_of(due)) >= shown)
    }
  }

  var start = shown.round_up(wall.minute_seconds)
  while @clocks.first_reaching(start - wall.minute_seconds).wall >= shown {
    decreases start - shown + 2 * time_zone.max_offset

    start -= wall.minute_seconds
  }

  start
}

// Returns those of the sorted times that are at least `from` and less than `until`.
internal fn times_between(times: [wall.TimeOfDay], from: Int, until: Int) -> [wall.TimeOfDay] {
  claim if wall.are_sorted(times) {
    wall.are_sorted(result) and every time in result { from <= time < until }
  }

  claim if wall.are_sorted(times) {
    every time: wall.TimeOfDay {
      result.has(time) == (times.has(time) and from <= time < until)
    }
  }

  rest = times[times.partition_point(time => time < from)..]
  rest[..rest.partition_point(time => time < until)]
}

internal spec fn Timetable.all_fire_on(self, batches: [Batch], day: Int) -> Bool {
  every batch in batches {
    every time in batch.times {
      @clocks.firing_day(batch.day * wall.day_seconds + time) == day
    }
  }
}

internal spec fn Timetable.is_due_to_fire_on(self, day: Int) -> Bool {
  any due: Int { @expression.is_due(due) and @clocks.firing_day(due) == day }
}

// Whether a wall time is one of the batch's.
internal spec fn Batch.has(self, due: Int) -> Bool {
  any time in @times { due == @day * wall.day_seconds + time }
}

internal spec fn are_in_order(batches: [Batch]) -> Bool {
  every j in 0..batches.size {
    every i in 0..j { batches[i].day < batches[j].day }
  }
}

internal spec fn have_due(batches: [Batch], due: Int) -> Bool {
  any batch in batches { batch.has(due) }
}
