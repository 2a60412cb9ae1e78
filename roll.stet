// What each roll does with a time that's due on a closed day.
//
// As in holidays.stet, each business day works out what lands on it by looking at the days around
// it. So the answer doesn't depend on where a search began.
import time
import ./business_firing { BusinessCause, ClosedDay, Move, Placed, Shift, Turn }
import ./holidays { DayKind, ask }
import ./timetable { Batch, Timetable, have_due, times_between }
import ./time_zone { TimeZone }
import ./wall

// Where a time that's due on a holiday or a weekend goes: to the next business day, or to the
// previous one. It keeps its time of day. If it would reach or pass a firing that isn't moved, it's
// merged into that one instead.
//
// A modified roll turns round and goes the other way if it wouldn't end in the same month.
pub table Roll       | is_forward: Bool | is_modified: Bool {
  following          | true             | false
  preceding          | false            | false
  modified_following | true             | true
  modified_preceding | false            | true
}

// Due times that have to leave closed days: the same times of day, on `day_count` days from
// `first_day` to `last_day`. They're moved together, so a long closure lands as quickly as one day.
data Displaced {
  times: [wall.TimeOfDay],
  first_day: time.DayNumber,
  last_day: time.DayNumber,
  day_count: Int,
}

// What a move finds on a business day. It keeps its time of day if that's at least `free_from` and
// less than `free_until`. Otherwise it's merged into the due time `met`, if there is one.
data Room { day: time.DayNumber, free_from: Int, free_until: Int, met: Int? }

// Returns all the due times that are on a business day once they've been rolled, in no set order.
internal fn rolled_to<E>(
  timetable: Timetable,
  day: time.DayNumber,
  roll: Roll,
  calendar: readonly fn(time.Date) -> DayKind fails E,
) -> List<Placed> fails E {
  claim if succeeds { are_rolled_to(result, timetable.clocks, day) }

  batches = timetable.batches_on(day)
  var placed = unshifted(batches)

  for is_turned in [false, true] {
    invariant are_rolled_to(placed, timetable.clocks, day)

    if is_turned and not roll.is_modified { break }
    room = Room.on(timetable, day, batches, roll.is_forward != is_turned)
    for move, listed in arrivals_on(timetable, day, roll, is_turned, calendar) {
      for arrival in listed { room.land(edit placed, move, arrival) }
    }
  }

  placed
}

fn unshifted(batches: [Batch]) -> List<Placed> {
  claim every each in result { each.is_uncounted() and have_due(batches, each.target) }

  var placed = List<Placed>()
  for batch in batches {
    for time in batch.times {
      target = wall.on_day(batch.day, time)
      due = wall.label(target)
      cause = BusinessCause { shift: Shift {}, first_due: due, last_due: due, count: 1 }
      placed.push(Placed { target, cause })
    }
  }

  placed
}

// Returns the due times whose moves get as far as a business day, by what they left. They're those
// that go the roll's own way, or else those that turn round.
fn arrivals_on<E>(
  timetable: Timetable,
  day: time.DayNumber,
  roll: Roll,
  is_turned: Bool,
  calendar: readonly fn(time.Date) -> DayKind fails E,
) -> Map<Move, List<Displaced>> fails E {
  claim if succeeds {
    every _, listed in result { are_well_formed(listed) }
  }

  // The search goes against the moves.
  is_searching_on = roll.is_forward == is_turned
  month_edge = wall.edge_of_month(day, is_searching_on)
  furthest = if roll.is_modified and not is_turned {
    month_edge
  } else {
    wall.edge_of_time(is_searching_on)
  }

  // Other business days stop the times of day before `start`, and this one those before `end`.
  var start = 0
  end = stops_until(timetable, day)

  var arrivals = Map<Move, List<Displaced>>(), turn: Turn? = none
  for distance in 1..(furthest - day).abs() + 1 {
    source = if is_searching_on { day + distance } else { day - distance }

    // A time doesn't turn round if any day in the rest of its month would stop it.
    if is_turned
        and start < end
        and (distance == 1 or source == wall.edge_of_month(source, not is_searching_on)) {
      start = max(start, month_stops_until(timetable, source, is_searching_on, calendar))
      turn = if distance <= (month_edge - day).abs() { :to_stay_in_month } else { :out_of_month }
    }

    if start >= end { break }
    off = closed_as(ask(calendar, source)) else {
      start = max(start, stops_until(timetable, source))
      continue
    }

    for batch in timetable.batches_on(source) {
      times = times_between(batch.times, start, end)
      if times.is_empty() { continue }
      displace(edit arrivals.get_or_insert(Move { off, turn }, []), batch.day, times)
    }
  }

  arrivals
}

fn closed_as(take kind: DayKind) -> ClosedDay? {
  match take kind {
    :business => none
    :weekend => :weekend
    :holiday(name) => :holiday(name)
  }
}

// Returns the time of day before which a business day stops a move. That's nearly always the whole
// day, but one with no firing of its own lets through the times that a gap would carry off it.
fn stops_until(timetable: Timetable, day: time.DayNumber) -> Int {
  carried_from = timetable.carried_from(day)
  if carried_from < wall.day_seconds and timetable.batches_on(day).is_empty() {
    carried_from
  } else {
    wall.day_seconds
  }
}

// Returns the time of day before which some day stops a move, from `from` to the edge of its month.
fn month_stops_until<E>(
  timetable: Timetable,
  from: time.DayNumber,
  is_forward: Bool,
  calendar: readonly fn(time.Date) -> DayKind fails E,
) -> Int fails E {
  var until = 0
  for distance in 0..(wall.edge_of_month(from, is_forward) - from).abs() + 1 {
    day = if is_forward { from + distance } else { from - distance }
    if ask(calendar, day) is :business { until = max(until, stops_until(timetable, day)) }
    if until == wall.day_seconds { break }
  }

  until
}

// Adds a day's due times to those that leave for the same reason.
fn displace(edit listed: List<Displaced>, day: time.DayNumber, times: [wall.TimeOfDay]) {
  from times

  if edit listed.first_where(each => each.times == times) is some(alike) {
    alike.first_day = min(alike.first_day, day)
    alike.last_day = max(alike.last_day, day)
    alike.day_count += 1
  } else {
    listed.push(Displaced { times, first_day: day, last_day: day, day_count: 1 })
  }
}

// Works out the room that a business day's own batches leave.
fn Room.on(timetable: Timetable, day: time.DayNumber, batches: [Batch], is_forward: Bool) -> Room {
  proved require timetable.all_fire_on(batches, day)
  claim result.is_on(timetable.clocks, day)

  free_until = timetable.carried_from(day)
  batch = (if is_forward { batches.first() } else { batches.last() })
    else return Room { day, free_from: 0, free_until, met: none }

  // No time comes before a day's first firing, since every day that's due has the same times, and
  // any other can only have one that a gap carried to its first instant.
  if is_forward {
    return Room {
      day,
      free_from: free_until,
      free_until,
      met: wall.on_day(batch.day, batch.times[0]),
    }
  }

  met = wall.on_day(batch.day, batch.times[batch.times.size - 1])
  free_from = timetable.clocks.first_reaching(met).wall - wall.on_day(day, 0) + 1
  Room { day, free_from: min(free_from, free_until), free_until, met }
}

// Moves or merges the due times that have arrived.
fn Room.land(self, edit placed: List<Placed>, move: Move, arrival: Displaced) {
  proved require wall.are_sorted(arrival.times)
  claim every each in placed {
    (any before in old placed { identical(before, each) })
      or (each.is_uncounted() and @has(each.target))
  }

  for time in times_between(arrival.times, @free_from, @free_until) {
    placed.push(Placed { target: wall.on_day(@day, time), cause: arrival.cause(move, [time]) })
  }

  target = @met else return
  for (from, until) in [(0, @free_from), (@free_until, wall.day_seconds)] {
    times = times_between(arrival.times, from, until)
    if times.is_empty() { continue }
    placed.push(Placed { target, cause: arrival.cause(Move { ..move, is_merged: true }, times) })
  }
}

// Makes the cause for some of its times of day.
fn Displaced.cause(self, take move: Move, times: [wall.TimeOfDay]) -> BusinessCause {
  BusinessCause {
    shift: Shift { move },
    first_due: wall.label(wall.on_day(@first_day, times[0])),
    last_due: wall.label(wall.on_day(@last_day, times[times.size - 1])),
    count: @day_count * times.size,
  }
}

spec fn are_well_formed(listed: [Displaced]) -> Bool {
  every arrival in listed { wall.are_sorted(arrival.times) }
}

spec fn Room.has(self, target: Int) -> Bool {
  @met == target or any time: wall.TimeOfDay {
    @free_from <= time < @free_until and target == @day * wall.day_seconds + time
  }
}

spec fn Room.is_on(self, clocks: TimeZone, day: Int) -> Bool {
  every target: Int {
    if @has(target) { clocks.firing_day(target) == day }
  }
}

// Whether they all fire on a day, and no offset has been counted yet.
internal spec fn are_rolled_to(placed: [Placed], clocks: TimeZone, day: Int) -> Bool {
  every each in placed {
    clocks.firing_day(each.target) == day and each.is_uncounted()
  }
}
