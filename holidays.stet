// What each policy does with a firing that falls on a holiday. room.stet says what that has in
// common with a roll, and how it differs.

part proofs/holidays

import time
import ./day_kind { DayKind, ask }
import ./displaced { Arrivals, Displaced, arrives }
import ./draft { Draft, add_cause }
import ./dues { Dues, add_counts }
import ./firing { Firing, Reason, fit_day, includes }
import ./job { Job, landing_fires, merge_fires, runs_of_day, stops_at }
import ./room { Landing, Room }
import ./terms { OpenDay }
import ./timetable { Batch, Timetable, have_due }
import ./time_zone { TimeZone }
import ./wall

// What to do with a firing that falls on a holiday. One that's moved keeps its time of day. If it
// would reach or pass a firing that isn't moved, it's merged into that one instead.
pub type Policy = keep | skip | previous_business_day | next_business_day

// Returns the firings that a day has under a policy, in order of time.
internal fn firings_on<E>(
  timetable: Timetable,
  day: time.DayNumber,
  policy: Policy,
  calendar: readonly fn(time.Date) -> DayKind fails E,
) -> List<Firing> fails E {
  spec job = Job.of(timetable.expression, timetable.clocks, policy, calendar)

  claim if succeeds {
    every instant: Int {
      includes(result, instant) == (job.runs_at(instant) and job.clocks.day_at(instant) == day)
    }
  }

  claim if succeeds { job.explains(result) }
  claim if succeeds { fit_day(result, timetable.clocks, day) }
  claim if succeeds and policy is not :keep and not result.is_empty() {
    calendar(time.Date.from_day_number(day)) returns kind and kind is not :holiday(_)
  }

  drafts = drafts_on(timetable, day, policy, calendar)
  firing.finish(drafts, proof_only(timetable.clocks), proof_only(day))
}

// Collects the causes of a day's firings: its own due times, and those that are moved to it.
fn drafts_on<E>(
  timetable: Timetable,
  day: time.DayNumber,
  policy: Policy,
  calendar: readonly fn(time.Date) -> DayKind fails E,
) -> List<Draft<Reason>> fails E {
  spec job = Job.of(timetable.expression, timetable.clocks, policy, calendar)

  claim if succeeds {
    every instant: Int {
      draft.includes(result, instant)
        == (job.runs_at(instant) and job.clocks.day_at(instant) == day)
    }
  }

  claim if succeeds {
    are_explained(result, job) and draft.fit_day(result, timetable.clocks, day)
  }

  claim if succeeds and policy is not :keep and not result.is_empty() {
    calendar(time.Date.from_day_number(day)) returns kind and kind is not :holiday(_)
  }

  proof runs_of_day(job, day)
  batches = timetable.batches_on(day)
  proof own_firings(job, timetable, day, batches)
  if policy is :keep or (policy is :skip and batches.is_empty()) {
    return unshifted(timetable, batches, proof_only(day))
  }

  kind = ask(calendar, day)
  if kind is :holiday(_) { return [] }

  var drafts = unshifted(timetable, batches, proof_only(day))
  if policy is :skip or (kind is :weekend and batches.is_empty()) { return drafts }

  is_forward = policy is :next_business_day
  arrivals = arrivals_on(timetable, day, is_forward, calendar)
  if arrivals.is_empty() { return drafts }

  room = Room.on(timetable, day, batches, is_forward, is_weekend: kind is :weekend)
  proof arrivals_land(job, room, arrivals)
  add_arrivals(edit drafts, timetable.clocks, room, arrivals)
  drafts
}

// Drafts the firings of a day's own batches, in order of time.
fn unshifted(
  timetable: Timetable,
  batches: [Batch],
  day: ProofOnly<time.DayNumber>,
) -> List<Draft<Reason>> {
  spec clocks = timetable.clocks

  proved require timetable.all_fire_on(batches, day)
  claim never panics except [add_counts]
  claim draft.fit_day(result, clocks, day)
  claim if batches.is_empty() { result.is_empty() }
  claim every instant: Int {
    draft.includes(result, instant) == have_instant(clocks, batches, instant)
  }

  claim name_only(result, clocks, batches)

  var drafts = List<Draft<Reason>>()
  for done, batch in batches {
    for times_done, time in batch.times {
      invariant every instant: Int {
        draft.includes(drafts, instant)
          == (have_instant(clocks, batches[..done], instant)
            or any earlier in batch.times[..times_done] {
              clocks.instant_of(batch.day * wall.day_seconds + earlier) == instant
            })
      }

      due = wall.on_day(batch.day, time)
      reading = timetable.clocks.first_reaching(due)
      reason: Reason = if reading.wall == due { :on_time } else { :after_gap }
      add_cause(edit drafts, reading, reason, Dues.just(due))
    }
  }

  drafts
}

// Returns the due times that get as far as `day` when they're moved. They're those on the holidays
// between it and the nearest day that would stop them.
fn arrivals_on<E>(
  timetable: Timetable,
  day: time.DayNumber,
  is_forward: Bool,
  calendar: readonly fn(time.Date) -> DayKind fails E,
) -> List<Displaced<Text>> fails E {
  spec policy = if is_forward { Policy.next_business_day } else { Policy.previous_business_day }
  spec job = Job.of(timetable.expression, timetable.clocks, policy, calendar)

  claim if succeeds {
    every due: Int { arrives(result, due) == job.gets_to(due, day) }
  }

  var arrivals = Arrivals<Text>.new()

  // The times of day before this are taken by a business day on the way. One nearly always takes
  // them all, but it can't take those that a gap would carry into the day after it.
  var taken_until = 0
  days_left = if is_forward { day - wall.first_day } else { wall.last_day - day }
  for distance in 1..days_left + 1 {
    spec edge = if is_forward { day - distance } else { day + distance }

    invariant every time: wall.TimeOfDay { job.is_clear(edge, day, time) == (time >= taken_until) }
    invariant every due: Int {
      arrivals.has(due)
        == (job.gets_to(due, day) and job.precedes(edge, job.clocks.firing_day(due)))
    }

    source = if is_forward { day - distance } else { day + distance }
    kind = ask(calendar, source)
    if kind is :business {
      taken_until = max(taken_until, timetable.carried_from(source))
    }

    proof stops_at(job, source, day)

    // Once all the job's times are taken, the calendar needn't know the days beyond.
    if taken_until > timetable.expression.latest_time { break }

    batches = timetable.batches_on(source)
    :holiday(holiday) = kind else {
      if batches.is_empty() { continue }
      break  // This day's own firings stop all that come from beyond it.
    }

    arrivals.add(holiday, batches, taken_until, wall.day_seconds)
  }

  arrivals.line_up()
}

// Adds the arrivals to a day's own firings, by moving or merging them.
fn add_arrivals(
  edit drafts: List<Draft<Reason>>,
  clocks: TimeZone,
  room: Room,
  arrivals: [Displaced<Text>],
) {
  proved require draft.fit_day(drafts, clocks, room.day) and keeps_to_its_day(room, clocks)
  claim never panics except [add_counts]
  claim have_arrivals(drafts, old drafts, clocks, room, arrivals)

  for done, arrival in arrivals {
    invariant have_arrivals(drafts, old drafts, clocks, room, arrivals[..done])

    add_landings(edit drafts, clocks, arrival.why, room.land(arrival), proof_only(room.day))
  }
}

// Adds what has landed from one holiday, and gives each cause its reason.
fn add_landings(
  edit drafts: List<Draft<Reason>>,
  clocks: TimeZone,
  holiday: Str,
  landings: [Landing],
  day: ProofOnly<time.DayNumber>,
) {
  proved require draft.fit_day(drafts, clocks, day)
  proved require every landing in landings { clocks.firing_day(landing.target) == day }
  claim draft.fit_day(drafts, clocks, day) and have_landings(drafts, old drafts, clocks, landings)

  for Landing { target, is_merged, dues } in landings {
    reading = clocks.first_reaching(target)
    reason: Reason = if is_merged {
      :merged(holiday)
    } else if reading.wall == target {
      :moved(holiday)
    } else {
      :moved_after_gap(holiday)
    }

    add_cause(edit drafts, reading, reason, dues)
  }
}
