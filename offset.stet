// Moves rolled firings by a number of business days.
import time
import ./business_firing { Placed }
import ./holidays { DayKind, ask }
import ./roll { Roll, rolled_to }
import ./timetable { Timetable }
import ./wall

internal const max_offset = 366

internal type Offset = Int where -max_offset <= it <= max_offset

// The offset leads from the business day `from` to the business day `to`.
internal data Hop { from: time.DayNumber, to: time.DayNumber }

// Walks along the calendar with both ends of a hop at once, so each day is only counted once,
// however large the offset is.
internal type Hops {
  offset: Offset,
  next_day: Int,
  // The latest business days before `next_day`. Each will be the earlier end of a hop.
  waiting: Deque<time.DayNumber>,
}

// Begins with the first hop that leads to `start` or a later day.
internal fn Hops.starting<E>(
  start: Int,
  offset: Offset,
  calendar: readonly fn(time.Date) -> DayKind fails E,
) -> Hops fails E {
  var next_day = start
  for _ in 0..offset {
    next_day = business_day_from(next_day, false, calendar) else break
  }

  Hops { offset, next_day, waiting: Deque() }
}

// Returns the next hop, or none if there are no more before the year 10000.
internal fn Hops.next<E>(edit self, calendar: readonly fn(time.Date) -> DayKind fails E) -> Hop?
    fails E {
  while @waiting.size <= @offset.abs() {
    day = try business_day_from(@next_day - 1, true, calendar)
    @waiting.push_back(day)
    @next_day = day + 1
  }

  hop = Hop { from: @waiting[max(-@offset, 0)], to: @waiting[max(@offset, 0)] }
  @waiting.pop_front()
  hop
}

// Returns all the due times that end up on a hop's `to` day, in no set order.
internal fn counted_to<E>(
  timetable: Timetable,
  hop: Hop,
  roll: Roll,
  calendar: readonly fn(time.Date) -> DayKind fails E,
) -> List<Placed> fails E {
  if hop.from == hop.to { return rolled_to(timetable, hop.from, roll, calendar) }

  // A gap may have stopped earlier hops from taking the times of day from `start` on, and those
  // come here too. This day can take those before `end`.
  var start = 0
  end = timetable.carried_from(hop.to)

  is_backward = hop.to < hop.from
  var placed = List<Placed>(), source = hop.from, reached = hop.to
  while start < end {
    for each in take rolled_to(timetable, source, roll, calendar) {
      time_of_day = each.target.floor_mod(wall.day_seconds)
      if not (start <= time_of_day < end) { continue }

      var cause = take each.cause
      cause.shift.counted_from = time.Date.from_day_number(source)
      cause.shift.is_sent_further = reached != hop.to
      placed.push(Placed { target: wall.on_day(hop.to, time_of_day), cause })
    }

    reached = business_day_from(reached, is_backward, calendar) else break
    start = max(start, timetable.carried_from(reached))
    if start < end {
      source = business_day_from(source, is_backward, calendar) else break
    }
  }

  placed
}

// Returns the nearest business day after a day, or before it, in the years 0 to 9999.
fn business_day_from<E>(
  start: Int,
  is_forward: Bool,
  calendar: readonly fn(time.Date) -> DayKind fails E,
) -> time.DayNumber? fails E {
  step = if is_forward { 1 } else { -1 }
  var day = start + step
  while wall.first_day <= day <= wall.last_day {
    if ask(calendar, day) is :business { return day }
    day += step
  }

  none
}
