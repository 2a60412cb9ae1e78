// What each policy does with a firing that falls on a holiday.
//
// Each day works out what lands on it by looking at the days around it. So the answer doesn't
// depend on where a search began, and a firing that's moved across that point isn't lost.

part proofs/holidays

import time
import ./day_kind { DayKind, ask }
import ./displaced { Arrivals, Displaced, arrives }
import ./dues { Dues }
import ./firing { Cause, Firing, Reason, add_cause, cite, fit_day, includes }
import ./job { Job, landing_fires, merge_fires, runs_of_day, stops_at }
import ./timetable { Batch, Timetable, have_due, times_between }
import ./time_zone { TimeZone }
import ./wall

// What to do with a firing that falls on a holiday. One that's moved keeps its time of day. If it
// would reach or pass a firing that isn't moved, it's merged into that one instead.
pub type Policy = keep | skip | previous_business_day | next_business_day

// Returns the firings that a day has under a policy, in order of time.
internal fn firings_on<E>(
  timetable: Timetable,
  day: time.DayNumber,
  policy: Policy,
  calendar: readonly fn(time.Date) -> DayKind fails E,
) -> List<Firing> fails E {
  spec job = Job.of(timetable.expression, timetable.clocks, policy, calendar)

  claim if succeeds {
    every instant: Int {
      includes(result, instant) == (job.runs_at(instant) and job.clocks.day_at(instant) == day)
    }
  }

  claim if succeeds { job.explains(result) }
  claim if succeeds { fit_day(result, timetable.clocks, day) }
  claim if succeeds and policy is not :keep and not result.is_empty() {
    calendar(time.Date.from_day_number(day)) returns kind and kind is not :holiday(_)
  }

  proof runs_of_day(job, day)
  batches = timetable.batches_on(day)
  proof own_firings(job, timetable, day, batches)
  if policy is :keep or (policy is :skip and batches.is_empty()) {
    return firings_of(timetable, batches, proof_only(day))
  }

  kind = ask(calendar, day)
  if kind is :holiday(_) { return [] }

  var firings = firings_of(timetable, batches, proof_only(day))
  if policy is :skip or (kind is :weekend and firings.is_empty()) { return firings }

  is_forward = policy is :next_business_day
  arrivals = arrivals_on(timetable, day, is_forward, calendar)
  proof arrivals_land(job, day, firings, arrivals)
  if arrivals.is_empty() { return firings }

  spec own = firings
  land(edit firings, timetable, day, kind is :business, is_forward, arrivals)
  proof arrivals_fire(job, day, own, arrivals, firings)
  firings
}

// Returns the firings for a day's batches, in order of time.
fn firings_of(
  timetable: Timetable,
  batches: [Batch],
  day: ProofOnly<time.DayNumber>,
) -> List<Firing> {
  proved require timetable.all_fire_on(batches, day)
  claim never panics except [firing.add_counts]
  claim fit_day(result, timetable.clocks, day)
  claim if batches.is_empty() { result.is_empty() }
  claim every instant: Int {
    includes(result, instant) == have_instant(timetable.clocks, batches, instant)
  }

  claim are_own_firings(timetable.clocks, result, batches)

  var firings = List<Firing>()
  for done, batch in batches {
    for times_done, time in batch.times {
      invariant every instant: Int {
        includes(firings, instant)
          == (have_instant(timetable.clocks, batches[..done], instant)
            or any earlier in batch.times[..times_done] {
              timetable.clocks.instant_of(batch.day * wall.day_seconds + earlier) == instant
            })
      }

      due = wall.on_day(batch.day, time)
      reading = timetable.clocks.first_reaching(due)
      reason: Reason = if reading.wall == due { :on_time } else { :after_gap }
      add_cause(edit firings, reading, Cause.of(reason, Dues.just(due)))
    }
  }

  firings
}

// Returns the due times that get as far as `day` when they're moved. They're those on the holidays
// between it and the nearest day that would stop them.
fn arrivals_on<E>(
  timetable: Timetable,
  day: time.DayNumber,
  is_forward: Bool,
  calendar: readonly fn(time.Date) -> DayKind fails E,
) -> List<Displaced<Text>> fails E {
  spec policy = if is_forward { Policy.next_business_day } else { Policy.previous_business_day }
  spec job = Job.of(timetable.expression, timetable.clocks, policy, calendar)

  claim if succeeds {
    every due: Int { arrives(result, due) == job.gets_to(due, day) }
  }

  var arrivals = Arrivals<Text>.new()

  // The times of day before this are taken by a business day on the way. One nearly always takes
  // them all, but it can't take those that a gap would carry into the day after it.
  var taken_until = 0
  days_left = if is_forward { day - wall.first_day } else { wall.last_day - day }
  for distance in 1..days_left + 1 {
    spec edge = if is_forward { day - distance } else { day + distance }

    invariant every time: wall.TimeOfDay { job.is_clear(edge, day, time) == (time >= taken_until) }
    invariant every due: Int {
      arrivals.has(due)
        == (job.gets_to(due, day) and job.precedes(edge, job.clocks.firing_day(due)))
    }

    source = if is_forward { day - distance } else { day + distance }
    kind = ask(calendar, source)
    if kind is :business {
      taken_until = max(taken_until, timetable.carried_from(source))
    }

    proof stops_at(job, source, day)

    // Once all the job's times are taken, the calendar needn't know the days beyond.
    if taken_until > timetable.expression.latest_time { break }

    batches = timetable.batches_on(source)
    :holiday(holiday) = kind else {
      if batches.is_empty() { continue }
      break  // This day's own firings stop all that come from beyond it.
    }

    arrivals.add(holiday, batches, taken_until, wall.day_seconds)
  }

  arrivals.line_up()
}

// Adds the arrivals to a day's own firings, by moving or merging them. Those that can do neither
// are left for a day further on.
fn land(
  edit firings: List<Firing>,
  timetable: Timetable,
  day: time.DayNumber,
  is_business_day: Bool,
  is_forward: Bool,
  arrivals: [Displaced<Text>],
) {
  proved require fit_day(firings, timetable.clocks, day)
  claim never panics except [firing.add_counts]
  claim fit_day(firings, timetable.clocks, day)

  spec landing = Landing {
    clocks: timetable.clocks,
    day,
    is_business_day,
    own: old firings,
    is_forward,
  }

  claim every instant: Int {
    includes(firings, instant)
      == (includes(old firings, instant)
        or any arrival in arrivals { landing.would_land(arrival.times, instant) })
  }

  claim landing.accounts_for(firings, arrivals)

  unshifted = (if is_forward { firings.first() } else { firings.last() })?.reading()
  (free_from, free_until) = if is_business_day {
    timetable.free_times(day, unshifted, is_forward)
  } else {
    (0, 0)
  }

  for done, each in arrivals {
    invariant landing.accounts_for(firings, arrivals)
    invariant every instant: Int {
      includes(firings, instant)
        == (includes(old firings, instant)
          or any arrival in arrivals[..done] { landing.would_land(arrival.times, instant) })
    }

    moving = times_between(each.times, free_from, free_until)
    spec before = firings
    for moved, time_of_day in moving {
      invariant every instant: Int {
        includes(firings, instant)
          == (includes(before, instant) or landing.would_land(moving[..moved], instant))
      }

      target = wall.on_day(day, time_of_day)
      reading = timetable.clocks.first_reaching(target)
      reason: Reason = if reading.wall == target {
        :moved(each.why)
      } else {
        :moved_after_gap(each.why)
      }

      prove every due_day in [each.first_day, each.last_day] {
        landing.brings(arrivals, due_day * wall.day_seconds + time_of_day, reading.instant)
      }

      add_cause(edit firings, reading, Cause.of(reason, each.dues([time_of_day])))
    }

    prove every instant: Int {
      landing.would_land(moving, instant) == landing.would_land(each.times, instant)
    }

    reading = unshifted else continue
    earlier = times_between(each.times, 0, free_from)
    later = times_between(each.times, free_until, wall.day_seconds)
    for merging in [earlier, later] {
      if merging.is_empty() { continue }
      prove includes(firings, reading.instant)
      prove every due_day in [each.first_day, each.last_day] {
        every time in merging {
          landing.brings(arrivals, due_day * wall.day_seconds + time, reading.instant)
        }
      }

      add_cause(edit firings, reading, Cause.of(:merged(each.why), each.dues(merging)))
    }
  }

  firing.sort_causes(edit firings)
}

// Whether one of the batches' times fires at this instant, unless a holiday shifts it.
spec fn have_instant(clocks: TimeZone, batches: [Batch], instant: Int) -> Bool {
  any batch in batches {
    any time in batch.times {
      clocks.instant_of(batch.day * wall.day_seconds + time) == instant
    }
  }
}

// Whether the firings only name times that are in the batches, and that fire when they do.
spec fn are_own_firings(clocks: TimeZone, firings: [Firing], batches: [Batch]) -> Bool {
  every firing in firings {
    every due: Int {
      if firing.names(due) {
        have_due(batches, due) and clocks.instant_of(due) == firing.at.seconds()
      }
    }
  }
}
