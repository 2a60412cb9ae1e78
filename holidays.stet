// What each policy does with a firing that falls on a holiday. room.stet says what that has in
// common with a roll, and how it differs.

part proofs/holidays

import time
import ./day_kind { DayKind, ask }
import ./displaced { Arrivals, Displaced, arrives }
import ./dues { Dues }
import ./firing { Cause, Firing, Reason, add_cause, cite, fit_day, includes }
import ./job { Job, landing_fires, merge_fires, runs_of_day, stops_at }
import ./room { Landing, Room }
import ./terms { OpenDay }
import ./timetable { Batch, Timetable, have_due, times_between }
import ./time_zone { TimeZone }
import ./wall

// What to do with a firing that falls on a holiday. One that's moved keeps its time of day. If it
// would reach or pass a firing that isn't moved, it's merged into that one instead.
pub type Policy = keep | skip | previous_business_day | next_business_day

// Returns the firings that a day has under a policy, in order of time.
internal fn firings_on<E>(
  timetable: Timetable,
  day: time.DayNumber,
  policy: Policy,
  calendar: readonly fn(time.Date) -> DayKind fails E,
) -> List<Firing> fails E {
  spec job = Job.of(timetable.expression, timetable.clocks, policy, calendar)

  claim if succeeds {
    every instant: Int {
      includes(result, instant) == (job.runs_at(instant) and job.clocks.day_at(instant) == day)
    }
  }

  claim if succeeds { job.explains(result) }
  claim if succeeds { fit_day(result, timetable.clocks, day) }
  claim if succeeds and policy is not :keep and not result.is_empty() {
    calendar(time.Date.from_day_number(day)) returns kind and kind is not :holiday(_)
  }

  proof runs_of_day(job, day)
  batches = timetable.batches_on(day)
  proof own_firings(job, timetable, day, batches)
  if policy is :keep or (policy is :skip and batches.is_empty()) {
    return firings_of(timetable, batches, proof_only(day))
  }

  kind = ask(calendar, day)
  if kind is :holiday(_) { return [] }

  var firings = firings_of(timetable, batches, proof_only(day))
  if policy is :skip or (kind is :weekend and firings.is_empty()) { return firings }

  is_forward = policy is :next_business_day
  arrivals = arrivals_on(timetable, day, is_forward, calendar)
  if arrivals.is_empty() { return firings }

  room = Room.on(timetable, day, batches, is_forward, is_weekend: kind is :weekend)
  proof arrivals_land(job, room, arrivals)
  add_arrivals(edit firings, timetable.clocks, room, arrivals)
  firings
}

// Returns the firings for a day's batches, in order of time.
fn firings_of(
  timetable: Timetable,
  batches: [Batch],
  day: ProofOnly<time.DayNumber>,
) -> List<Firing> {
  proved require timetable.all_fire_on(batches, day)
  claim never panics except [firing.add_counts]
  claim fit_day(result, timetable.clocks, day)
  claim if batches.is_empty() { result.is_empty() }
  claim every instant: Int {
    includes(result, instant) == have_instant(timetable.clocks, batches, instant)
  }

  claim are_own_firings(timetable.clocks, result, batches)

  var firings = List<Firing>()
  for done, batch in batches {
    for times_done, time in batch.times {
      invariant every instant: Int {
        includes(firings, instant)
          == (have_instant(timetable.clocks, batches[..done], instant)
            or any earlier in batch.times[..times_done] {
              timetable.clocks.instant_of(batch.day * wall.day_seconds + earlier) == instant
            })
      }

      due = wall.on_day(batch.day, time)
      reading = timetable.clocks.first_reaching(due)
      reason: Reason = if reading.wall == due { :on_time } else { :after_gap }
      add_cause(edit firings, reading, Cause.of(reason, Dues.just(due)))
    }
  }

  firings
}

// Returns the due times that get as far as `day` when they're moved. They're those on the holidays
// between it and the nearest day that would stop them.
fn arrivals_on<E>(
  timetable: Timetable,
  day: time.DayNumber,
  is_forward: Bool,
  calendar: readonly fn(time.Date) -> DayKind fails E,
) -> List<Displaced<Text>> fails E {
  spec policy = if is_forward { Policy.next_business_day } else { Policy.previous_business_day }
  spec job = Job.of(timetable.expression, timetable.clocks, policy, calendar)

  claim if succeeds {
    every due: Int { arrives(result, due) == job.gets_to(due, day) }
  }

  var arrivals = Arrivals<Text>.new()

  // The times of day before this are taken by a business day on the way. One nearly always takes
  // them all, but it can't take those that a gap would carry into the day after it.
  var taken_until = 0
  days_left = if is_forward { day - wall.first_day } else { wall.last_day - day }
  for distance in 1..days_left + 1 {
    spec edge = if is_forward { day - distance } else { day + distance }

    invariant every time: wall.TimeOfDay { job.is_clear(edge, day, time) == (time >= taken_until) }
    invariant every due: Int {
      arrivals.has(due)
        == (job.gets_to(due, day) and job.precedes(edge, job.clocks.firing_day(due)))
    }

    source = if is_forward { day - distance } else { day + distance }
    kind = ask(calendar, source)
    if kind is :business {
      taken_until = max(taken_until, timetable.carried_from(source))
    }

    proof stops_at(job, source, day)

    // Once all the job's times are taken, the calendar needn't know the days beyond.
    if taken_until > timetable.expression.latest_time { break }

    batches = timetable.batches_on(source)
    :holiday(holiday) = kind else {
      if batches.is_empty() { continue }
      break  // This day's own firings stop all that come from beyond it.
    }

    arrivals.add(holiday, batches, taken_until, wall.day_seconds)
  }

  arrivals.line_up()
}

// Adds the arrivals to a day's own firings, by moving or merging them.
fn add_arrivals(
  edit firings: List<Firing>,
  clocks: TimeZone,
  room: Room,
  arrivals: [Displaced<Text>],
) {
  proved require fit_day(firings, clocks, room.day) and keeps_to_its_day(room, clocks)
  claim never panics except [firing.add_counts]
  claim fit_day(firings, clocks, room.day)
  claim every instant: Int {
    includes(firings, instant)
      == (includes(old firings, instant) or lands_at(clocks, room, arrivals, instant))
  }

  claim every due: Int {
    every instant: Int {
      if cite(firings, due, instant) {
        cite(old firings, due, instant) or is_brought(clocks, room, arrivals, due, instant)
      }
    }
  }

  for arrival in arrivals {
    holiday = arrival.why
    for Landing { target, is_merged, dues } in room.land(arrival) {
      reading = clocks.first_reaching(target)
      reason: Reason = if is_merged {
        :merged(holiday)
      } else if reading.wall == target {
        :moved(holiday)
      } else {
        :moved_after_gap(holiday)
      }

      add_cause(edit firings, reading, Cause.of(reason, dues))
    }
  }

  firing.sort_causes(edit firings)
}

// Whether one of the batches' times fires at this instant, unless a holiday shifts it.
spec fn have_instant(clocks: TimeZone, batches: [Batch], instant: Int) -> Bool {
  any batch in batches {
    any time in batch.times {
      clocks.instant_of(batch.day * wall.day_seconds + time) == instant
    }
  }
}

// Whether the firings only name times that are in the batches, and that fire when they do.
spec fn are_own_firings(clocks: TimeZone, firings: [Firing], batches: [Batch]) -> Bool {
  every firing in firings {
    every due: Int {
      if firing.names(due) {
        have_due(batches, due) and clocks.instant_of(due) == firing.at.seconds()
      }
    }
  }
}
