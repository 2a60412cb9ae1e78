// What each roll does with a time that's due on a closed day.
//
// As in holidays.stet, each business day works out what lands on it by looking at the days around
// it. So the answer doesn't depend on where a search began.
import time
import ./business_firing { BusinessCause, ClosedDay, Move, Placed, Shift }
import ./holidays { DayKind, ask }
import ./timetable { Batch, Timetable, times_between }
import ./wall

// Where a time that's due on a holiday or a weekend goes: to the next business day, or to the
// previous one. It keeps its time of day. If it would reach or pass a firing that isn't moved, it's
// merged into that one instead.
pub type Roll = following | preceding

// Due times that have to leave closed days: the same times of day, on `day_count` days from
// `first_day` to `last_day`. They're moved together, so a long closure lands as quickly as one day.
data Displaced {
  times: [wall.TimeOfDay],
  first_day: time.DayNumber,
  last_day: time.DayNumber,
  day_count: Int,
}

// What a move finds on a business day. It keeps its time of day if that's at least `free_from` and
// less than `free_until`. Otherwise it's merged into the due time `met`, if there is one.
data Room { day: time.DayNumber, free_from: Int, free_until: Int, met: Int? }

// Returns all the due times that are on a business day once they've been rolled, in no set order.
internal fn rolled_to<E>(
  timetable: Timetable,
  day: time.DayNumber,
  roll: Roll,
  calendar: readonly fn(time.Date) -> DayKind fails E,
) -> List<Placed> fails E {
  batches = timetable.batches_on(day)
  var placed = unshifted(batches)

  is_forward = roll is :following
  room = Room.on(timetable, day, batches, is_forward)
  for move, listed in arrivals_on(timetable, day, is_forward, calendar) {
    for arrival in listed { room.land(edit placed, move, arrival) }
  }

  placed
}

fn unshifted(batches: [Batch]) -> List<Placed> {
  var placed = List<Placed>()
  for batch in batches {
    for time in batch.times {
      target = wall.on_day(batch.day, time)
      due = wall.label(target)
      cause = BusinessCause { shift: Shift {}, first_due: due, last_due: due, count: 1 }
      placed.push(Placed { target, cause })
    }
  }

  placed
}

// Returns the due times whose moves get as far as a business day, by what they left.
fn arrivals_on<E>(
  timetable: Timetable,
  day: time.DayNumber,
  is_forward: Bool,
  calendar: readonly fn(time.Date) -> DayKind fails E,
) -> Map<Move, List<Displaced>> fails E {
  var arrivals = Map<Move, List<Displaced>>()

  // A business day on the way stops the times of day before `start`, and this one those before
  // `end`.
  var start = 0
  end = stops_until(timetable, day)
  days_left = if is_forward { day - wall.first_day } else { wall.last_day - day }
  for distance in 1..days_left + 1 {
    if start >= end { break }
    source = if is_forward { day - distance } else { day + distance }
    off = closed_as(ask(calendar, source)) else {
      start = max(start, stops_until(timetable, source))
      continue
    }

    for batch in timetable.batches_on(source) {
      times = times_between(batch.times, start, end)
      if not times.is_empty() {
        displace(edit arrivals.get_or_insert(Move { off }, []), batch.day, times)
      }
    }
  }

  arrivals
}

fn closed_as(take kind: DayKind) -> ClosedDay? {
  match take kind {
    :business => none
    :weekend => :weekend
    :holiday(name) => :holiday(name)
  }
}

// Returns the time of day before which a business day stops a move. That's nearly always the whole
// day, but one with no firing of its own lets through the times that a gap would carry off it.
fn stops_until(timetable: Timetable, day: time.DayNumber) -> Int {
  carried_from = timetable.carried_from(day)
  if carried_from < wall.day_seconds and timetable.batches_on(day).is_empty() {
    carried_from
  } else {
    wall.day_seconds
  }
}

// Adds a day's due times to those that leave for the same reason.
fn displace(edit listed: List<Displaced>, day: time.DayNumber, times: [wall.TimeOfDay]) {
  from times

  if edit listed.first_where(each => each.times == times) is some(alike) {
    alike.first_day = min(alike.first_day, day)
    alike.last_day = max(alike.last_day, day)
    alike.day_count += 1
  } else {
    listed.push(Displaced { times, first_day: day, last_day: day, day_count: 1 })
  }
}

// Works out the room that a business day's own batches leave.
fn Room.on(timetable: Timetable, day: time.DayNumber, batches: [Batch], is_forward: Bool) -> Room {
  free_until = timetable.carried_from(day)
  batch = (if is_forward { batches.first() } else { batches.last() })
    else return Room { day, free_from: 0, free_until, met: none }

  // No time comes before a day's first firing, since every day that's due has the same times, and
  // any other can only have one that a gap carried to its first instant.
  if is_forward {
    return Room {
      day,
      free_from: free_until,
      free_until,
      met: wall.on_day(batch.day, batch.times[0]),
    }
  }

  met = wall.on_day(batch.day, batch.times[batch.times.size - 1])
  free_from = timetable.clocks.first_reaching(met).wall - wall.on_day(day, 0) + 1
  Room { day, free_from: min(free_from, free_until), free_until, met }
}

// Moves or merges the due times that have arrived.
fn Room.land(self, edit placed: List<Placed>, move: Move, arrival: Displaced) {
  for time in times_between(arrival.times, @free_from, @free_until) {
    placed.push(Placed { target: wall.on_day(@day, time), cause: arrival.cause(move, [time]) })
  }

  target = @met else return
  for (from, until) in [(0, @free_from), (@free_until, wall.day_seconds)] {
    times = times_between(arrival.times, from, until)
    if times.is_empty() { continue }
    placed.push(Placed { target, cause: arrival.cause(Move { ..move, is_merged: true }, times) })
  }
}

// Makes the cause for some of its times of day.
fn Displaced.cause(self, take move: Move, times: [wall.TimeOfDay]) -> BusinessCause {
  BusinessCause {
    shift: Shift { move },
    first_due: wall.label(wall.on_day(@first_day, times[0])),
    last_due: wall.label(wall.on_day(@last_day, times[times.size - 1])),
    count: @day_count * times.size,
  }
}
