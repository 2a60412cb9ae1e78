// The caller's holiday calendar, and what each policy does with a firing that falls on a holiday.
//
// Each day works out what lands on it by looking at the days around it. So the answer doesn't
// depend on where a search began, and a firing that's moved across that point isn't lost.
import time
import ./firing { Cause, Firing, Reason, add_cause, fit_day, includes }
import ./job { Job, kinds_in }
import ./timetable { Batch, Timetable, times_between }
import ./wall

// What a calendar says of a local date. The policy applies only to firings on a holiday, whose name
// is used to explain their shifts. A weekend day keeps its own firings, but none is moved onto it.
pub type DayKind = business | weekend | holiday(Text)

// What to do with a firing that falls on a holiday. One that's moved keeps its time of day. If it
// would reach or pass a firing that isn't moved, it's merged into that one instead.
pub type Policy = keep | skip | previous_business_day | next_business_day

// Due times that have to leave a holiday.
data Displaced { holiday: Text, batch: Batch }

// Returns the firings that a day has under a policy, in order of time.
internal fn firings_on<E>(
  timetable: Timetable,
  day: time.DayNumber,
  policy: Policy,
  calendar: readonly fn(time.Date) -> DayKind fails E,
) -> List<Firing> fails E {
  spec job = Job.of(timetable.expression, timetable.clocks, policy, calendar)

  claim if succeeds and policy is :keep | :skip {
    every instant: Int {
      includes(result, instant) == (job.runs_at(instant) and job.clocks.day_at(instant) == day)
    }
  }

  claim if succeeds { fit_day(result, timetable.clocks, day) }
  claim if succeeds and policy is not :keep and not result.is_empty() {
    calendar(time.Date.from_day_number(day)) returns kind and kind is not :holiday(_)
  }

  batches = timetable.batches_on(day)
  if policy is :keep or (policy is :skip and batches.is_empty()) {
    return timetable.firings_of(batches)
  }

  kind = ask(calendar, day)
  if kind is :holiday(_) { return [] }

  var firings = timetable.firings_of(batches)
  if policy is :skip or (kind is :weekend and firings.is_empty()) { return firings }

  is_forward = policy is :next_business_day
  arrivals = arrivals_on(timetable, day, is_forward, calendar)
  land(edit firings, timetable, day, kind is :business, is_forward, arrivals)
  firings
}

fn ask<E>(calendar: readonly fn(time.Date) -> DayKind fails E, day: time.DayNumber) -> DayKind
    fails E {
  claim if succeeds { result == kinds_in(calendar)[day - wall.first_day] }

  calendar(time.Date.from_day_number(day))
}

// Returns the due times that get as far as `day` when they're moved, from earliest to latest.
// They're those on the holidays between it and the nearest day that would stop them.
fn arrivals_on<E>(
  timetable: Timetable,
  day: time.DayNumber,
  is_forward: Bool,
  calendar: readonly fn(time.Date) -> DayKind fails E,
) -> List<Displaced> fails E {
  claim if succeeds {
    every arrival in result { wall.are_sorted(arrival.batch.times) }
  }

  var arrivals = List<Displaced>()

  // The times of day before this are taken by a business day on the way. One nearly always takes
  // them all, but it can't take those that a gap would carry into the day after it.
  var taken_until = 0
  days_left = if is_forward { day - wall.first_day } else { wall.last_day - day }
  for distance in 1..=days_left {
    source = if is_forward { day - distance } else { day + distance }
    kind = ask(calendar, source)
    if kind is :business {
      taken_until = max(taken_until, timetable.carried_from(source))
    }

    if taken_until == wall.day_seconds { break }

    var batches = timetable.batches_on(source)
    :holiday(holiday) = kind else {
      if batches.is_empty() { continue }
      break  // This day's own firings stop all that come from beyond it.
    }

    if is_forward { batches.reverse() }
    for batch in batches {
      times = times_between(batch.times, taken_until, wall.day_seconds)
      if not times.is_empty() {
        arrivals.push(Displaced { holiday, batch: Batch { ..batch, times } })
      }
    }
  }

  if is_forward { arrivals.reverse() }
  arrivals
}

// Adds the arrivals to a day's own firings, by moving or merging them. Those that can do neither
// are left for a day further on.
fn land(
  edit firings: List<Firing>,
  timetable: Timetable,
  day: time.DayNumber,
  is_business_day: Bool,
  is_forward: Bool,
  arrivals: [Displaced],
) {
  proved require fit_day(firings, timetable.clocks, day)
  proved require every arrival in arrivals { wall.are_sorted(arrival.batch.times) }
  claim fit_day(firings, timetable.clocks, day)

  unshifted = (if is_forward { firings.first() } else { firings.last() }).map(own => own.reading())

  // Every day that's due has the same times, so on such a day an arrival always meets a firing
  // before it gets to its own time. Any other day can only have one that a gap carried to its
  // first instant, which is in the way of forward moves alone.
  is_blocked = timetable.expression.is_due_on(day) or (is_forward and unshifted is not none)
  moves_until = if is_business_day and not is_blocked { timetable.carried_from(day) } else { 0 }

  for Displaced { holiday, batch } in arrivals {
    moving = times_between(batch.times, 0, moves_until)
    for time_of_day in moving {
      target = wall.on_day(day, time_of_day)
      reading = timetable.clocks.first_reaching(target)
      reason: Reason = if reading == unshifted {
        :merged(holiday)
      } else if reading.wall == target {
        :moved(holiday)
      } else {
        :moved_after_gap(holiday)
      }

      add_cause(edit firings, reading, Cause.of(reason, batch.day, [time_of_day]))
    }

    merging = batch.times[moving.size..]
    if unshifted is some(reading) and not merging.is_empty() {
      add_cause(edit firings, reading, Cause.of(:merged(holiday), batch.day, merging))
    }
  }
}
