// Moves rolled firings by a number of business days.

part proofs/offset

import time
import ./business_firing { BusinessFiring, Placed, fit_day, gather, have_instant, includes }
import ./business_job { BusinessDays, BusinessJob, counts_from, steps_back }
import ./day_kind { DayKind, ask }
import ./roll { Roll, have_target, rolled_to }
import ./timetable { Timetable }
import ./wall

internal const max_offset = 366

internal type Offset = Int where -max_offset <= it <= max_offset

// The offset leads from the business day `from` to the business day `to`.
internal data Hop { from: time.DayNumber, to: time.DayNumber }

// Walks along the calendar with both ends of a hop at once, so each day is only counted once,
// however large the offset is.
internal type Hops {
  internal readonly offset: Offset,
  internal readonly next_day: Int,
  // The latest business days before `next_day`. Each will be the earlier end of a hop.
  waiting: Deque<time.DayNumber>,
}

// Begins with the first hop that leads to `start` or a later day.
internal fn Hops.starting<E>(
  start: time.DayNumber,
  offset: Offset,
  calendar: readonly fn(time.Date) -> DayKind fails E,
) -> Hops fails E {
  spec open = BusinessDays.of(calendar)

  claim if succeeds { result.offset == offset and result.is_in_step(open) }
  claim if succeeds { result.next_rank(open) == max(open.rank(start), offset) }

  var next_day = start
  for counted in 0..offset {
    invariant open.rank(next_day) == open.rank(start) - counted

    next_day = business_day_from(next_day, false, calendar) else break
  }

  Hops { offset, next_day, waiting: Deque() }
}

// Returns the next hop, or none if there are no more before the year 10000.
internal fn Hops.next<E>(edit self, calendar: readonly fn(time.Date) -> DayKind fails E) -> Hop?
    fails E {
  spec open = BusinessDays.of(calendar)
  spec rank = (old self).next_rank(open)

  proved require @is_in_step(open)
  claim @offset == old @offset
  claim if succeeds and result is some(hop) {
    hop.spans(open, @offset) and open.rank(hop.to) == rank
  }

  claim if succeeds and result is not none {
    @is_in_step(open) and @next_rank(open) == rank + 1 and @next_day > old @next_day
  }

  claim if succeeds and result is none {
    every day: Int {
      if open.has(day) { open.rank(day) < rank + max(-@offset, 0) }
    }
  }

  while @waiting.size <= @offset.abs() {
    invariant @is_waiting_in_order(open) and @next_rank(open) == rank

    day = try business_day_from(@next_day - 1, true, calendar)
    @waiting.push_back(day)
    @next_day = day + 1
  }

  hop = Hop { from: @waiting[max(-@offset, 0)], to: @waiting[max(@offset, 0)] }
  @waiting.pop_front()
  hop
}

// Returns the firings of a hop's `to` day, in order of time.
internal fn firings_at_end_of<E>(
  timetable: Timetable,
  hop: Hop,
  roll: Roll,
  calendar: readonly fn(time.Date) -> DayKind fails E,
) -> List<BusinessFiring> fails E {
  spec job = BusinessJob.of(timetable.expression, timetable.clocks, roll, calendar)
  spec offset = job.open.rank(hop.to) - job.open.rank(hop.from)

  proved require job.open.has(hop.from) and job.open.has(hop.to)
  claim if succeeds {
    fit_day(result, job.clocks, hop.to) and job.explains(result, offset)
  }

  claim if succeeds {
    every firing in result {
      every cause in firing.causes { job.open.is_counted_rightly(cause.shift, hop.to, offset) }
    }
  }

  claim if succeeds {
    every instant: Int {
      if job.runs_at(offset, instant) and job.clocks.day_at(instant) == hop.to {
        includes(result, instant)
      }
    }
  }

  placed = counted_to(timetable, hop, roll, calendar)
  gather(timetable.clocks, placed, proof_only(hop.to))
}

// Returns all the due times that end up on a hop's `to` day, in no set order.
fn counted_to<E>(
  timetable: Timetable,
  hop: Hop,
  roll: Roll,
  calendar: readonly fn(time.Date) -> DayKind fails E,
) -> List<Placed> fails E {
  spec job = BusinessJob.of(timetable.expression, timetable.clocks, roll, calendar)
  spec offset = job.open.rank(hop.to) - job.open.rank(hop.from)

  proved require job.open.has(hop.from) and job.open.has(hop.to)
  claim if succeeds { are_counted_rightly(result, job, offset, hop.to) }
  claim if succeeds {
    every instant: Int {
      if job.runs_at(offset, instant) and job.clocks.day_at(instant) == hop.to {
        have_instant(result, job.clocks, instant)
      }
    }
  }

  if hop.from == hop.to { return rolled_to(timetable, hop.from, roll, calendar) }

  // This day can take the times of day before `end`. It gets them from its own hop, and from the
  // hops that fall short of it if a gap sends their times further. So the search for those goes
  // against the offset.
  end = timetable.carried_from(hop.to)
  is_search_forward = hop.to < hop.from

  // The current hop's times come here if they're from `start` on.
  var placed = List<Placed>(), current = hop, start = 0
  while start < end {
    invariant is_counted_until(current, start, placed, job, offset, hop.to)
    decreases (wall.edge_of_time(is_search_forward) - current.to).abs()

    placed.append(counted_by(timetable, current, hop.to, start, end, roll, calendar))

    to = business_day_from(current.to, is_search_forward, calendar) else break
    proof steps_back(job, to, current.to, hop.to, offset)
    start = max(start, timetable.carried_from(to))

    // If that day sends nothing here, the calendar needn't know where its hop begins.
    if start >= end { break }
    from = business_day_from(current.from, is_search_forward, calendar) else break
    current = Hop { from, to }
  }

  proof all_are_counted(job, offset, hop.to, placed)
  placed
}

// Returns the due times that one hop brings to `day`, which is its `to` day or one beyond. They're
// those whose time of day is from `start` to before `end`.
fn counted_by<E>(
  timetable: Timetable,
  hop: Hop,
  day: time.DayNumber,
  start: Int,
  end: Int,
  roll: Roll,
  calendar: readonly fn(time.Date) -> DayKind fails E,
) -> List<Placed> fails E {
  spec job = BusinessJob.of(timetable.expression, timetable.clocks, roll, calendar)
  spec offset = job.open.rank(hop.to) - job.open.rank(hop.from)

  proved require sends_between(job, offset, hop, day, start, end)
  claim if succeeds { are_all_of_hop(result, job, offset, hop, day) }

  rolled = rolled_to(timetable, hop.from, roll, calendar)
  spec before = rolled
  counted = count_on(rolled, start, end, Hop { from: hop.from, to: day }, hop.to != day)
  proof hop_is_right(job, offset, hop, day, before, counted, start, end)
  counted
}

// Takes a day's due times to another, if their time of day is from `start` to before `end`.
fn count_on(
  take rolled: List<Placed>,
  start: Int,
  end: Int,
  hop: Hop,
  is_sent_further: Bool,
) -> List<Placed> {
  claim are_counted_on(old rolled, result, start, end, hop, is_sent_further)

  rolled.retain(each => start <= each.time_of_day() < end)
  for edit each in rolled {
    each.target = wall.on_day(hop.to, each.time_of_day())
    each.shift.counted_from = time.Date.from_day_number(hop.from)
    each.shift.is_sent_further = is_sent_further
  }

  rolled
}

// Returns the nearest business day after a day, or before it, in the years 0 to 9999.
fn business_day_from<E>(
  start: Int,
  is_forward: Bool,
  calendar: readonly fn(time.Date) -> DayKind fails E,
) -> time.DayNumber? fails E {
  spec open = BusinessDays.of(calendar)

  proved require wall.first_day - 1 <= start <= wall.last_day
  claim if succeeds and result is some(day) {
    open.has(day)
      and if is_forward {
        day > start and open.rank(day) == open.rank(start + 1)
      } else {
        day < start and open.rank(day) == open.rank(start) - 1
      }
  }

  claim if succeeds and result is none {
    if is_forward {
      open.rank(wall.last_day + 1) == open.rank(start + 1)
    } else {
      open.rank(start) == 0
    }
  }

  step = if is_forward { 1 } else { -1 }
  var day = start + step
  while wall.first_day <= day <= wall.last_day {
    invariant if is_forward {
      start < day <= wall.last_day + 1 and open.rank(day) == open.rank(start + 1)
    } else {
      day < start and open.rank(day + 1) == open.rank(start)
    }

    decreases if is_forward { wall.last_day - day } else { day - wall.first_day }

    if ask(calendar, day) is :business { return day }
    day += step
  }

  none
}

internal spec fn Hop.spans(self, open: BusinessDays, offset: Int) -> Bool {
  open.has(@from) and open.has(@to) and open.rank(@to) - open.rank(@from) == offset
}

// How many business days come before the one that the next hop leads to.
internal spec fn Hops.next_rank(self, open: BusinessDays) -> Int {
  open.rank(@next_day) - @waiting.size + max(@offset, 0)
}

internal spec fn Hops.is_in_step(self, open: BusinessDays) -> Bool {
  @waiting.size <= @offset.abs() and @is_waiting_in_order(open)
}

spec fn Hops.is_waiting_in_order(self, open: BusinessDays) -> Bool {
  wall.first_day <= @next_day <= wall.last_day + 1 and every i, day in @waiting.items() {
    open.has(day) and open.rank(day) == open.rank(@next_day) - @waiting.size + i
  }
}

// Whether they all fire on a day, and are counted and explained as the rules say.
internal spec fn are_counted_rightly(
  placed: [Placed],
  job: BusinessJob,
  offset: Int,
  day: Int,
) -> Bool {
  every each in placed {
    job.clocks.firing_day(each.target) == day
      and job.open.is_counted_rightly(each.shift, day, offset)
      and job.is_placed_rightly(each, offset)
  }
}
