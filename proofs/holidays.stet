// Relates the lists that holidays.stet works with to the rules in job.stet.
part of holidays

// Whether the draft at an instant gives a wall time as the first or last due time of a cause.
spec fn is_named_at(drafts: [Draft<Reason>], due: Int, instant: Int) -> Bool {
  any each in drafts {
    each.reading.instant == instant and any cause in each.causes { cause.dues.names(due) }
  }
}

// Whether each due time that a draft names really does make the job run then.
spec fn are_explained(drafts: [Draft<Reason>], job: Job) -> Bool {
  every due: Int {
    every instant: Int {
      if is_named_at(drafts, due, instant) { job.fires(due, instant) }
    }
  }
}

// Whether one of the batches' times fires at this instant, unless a holiday shifts it.
spec fn have_instant(clocks: TimeZone, batches: [Batch], instant: Int) -> Bool {
  any batch in batches {
    any time in batch.times {
      clocks.instant_of(batch.day * wall.day_seconds + time) == instant
    }
  }
}

// Whether the drafts only name times that are in the batches, and that fire when they do.
spec fn name_only(drafts: [Draft<Reason>], clocks: TimeZone, batches: [Batch]) -> Bool {
  every each in drafts {
    every cause in each.causes {
      every due: Int {
        if cause.dues.names(due) {
          have_due(batches, due) and clocks.instant_of(due) == each.reading.instant
        }
      }
    }
  }
}

// A day's batches are its own firings, unless it's a holiday that the policy empties.
proof fn own_firings(job: Job, timetable: Timetable, day: time.DayNumber, batches: [Batch]) {
  spec is_open = job.policy is :keep or not job.is_holiday(day)

  require every due: Int {
    have_due(batches, due) == (job.cron.is_due(due) and job.clocks.firing_day(due) == day)
  }

  require identical(job.clocks, timetable.clocks)

  claim every instant: Int {
    job.has_own_at(day, instant) == (is_open and have_instant(job.clocks, batches, instant))
  }

  claim if is_open {
    every due: Int {
      if have_due(batches, due) { job.fires(due, job.clocks.instant_of(due)) }
    }
  }
}

// Whether all that a room takes fires on its day.
spec fn keeps_to_its_day(room: Room, clocks: TimeZone) -> Bool {
  room.free_from <= max(room.free_until, 0) and every time: wall.TimeOfDay {
    every target: Int {
      if room.puts(time, target) { clocks.firing_day(target) == room.day }
    }
  }
}

// Whether any of the arrivals is moved or merged to an instant.
spec fn any_is_brought(
  clocks: TimeZone,
  room: Room,
  arrivals: [Displaced<Text>],
  instant: Int,
) -> Bool {
  any target: Int {
    room.fills(arrivals, target) and clocks.instant_of(target) == instant
  }
}

// Whether a due time is one of the arrivals, and is moved or merged to an instant.
spec fn is_brought(
  clocks: TimeZone,
  room: Room,
  arrivals: [Displaced<Text>],
  due: Int,
  instant: Int,
) -> Bool {
  any target: Int {
    room.brings(arrivals, due, target) and clocks.instant_of(target) == instant
  }
}

// Whether the drafts are those from `before`, with the landings added and nothing else.
spec fn have_landings(
  drafts: [Draft<Reason>],
  before: [Draft<Reason>],
  clocks: TimeZone,
  landings: [Landing],
) -> Bool {
  (every instant: Int {
    draft.includes(drafts, instant)
      == (draft.includes(before, instant)
        or any landing in landings { clocks.instant_of(landing.target) == instant })
  })
    and every due: Int {
      every instant: Int {
        if is_named_at(drafts, due, instant) {
          is_named_at(before, due, instant) or any landing in landings {
            landing.dues.names(due) and clocks.instant_of(landing.target) == instant
          }
        }
      }
    }
}

// Whether the drafts are a day's own, with the arrivals added where the room puts them.
spec fn have_arrivals(
  drafts: [Draft<Reason>],
  own: [Draft<Reason>],
  clocks: TimeZone,
  room: Room,
  arrivals: [Displaced<Text>],
) -> Bool {
  draft.fit_day(drafts, clocks, room.day)
    and (every instant: Int {
      draft.includes(drafts, instant)
        == (draft.includes(own, instant) or any_is_brought(clocks, room, arrivals, instant))
    })
    and every due: Int {
      every instant: Int {
        if is_named_at(drafts, due, instant) {
          is_named_at(own, due, instant) or is_brought(clocks, room, arrivals, due, instant)
        }
      }
    }
}

// What a room does with its arrivals is what the rules say.
proof fn arrivals_land(job: Job, room: Room, arrivals: [Displaced<Text>]) {
  spec day = room.day

  require is_room_of(job, room)
  require every due: Int { arrives(arrivals, due) == job.gets_to(due, day) }

  claim keeps_to_its_day(room, job.clocks)
  claim every instant: Int {
    if job.has_landing_at(day, instant) { any_is_brought(job.clocks, room, arrivals, instant) }
  }

  claim every instant: Int {
    if any_is_brought(job.clocks, room, arrivals, instant) {
      job.has_own_at(day, instant) or job.has_landing_at(day, instant)
    }
  }

  claim every due: Int {
    every instant: Int {
      if is_brought(job.clocks, room, arrivals, due, instant) { job.fires(due, instant) }
    }
  }

  same_room(job, room)
  prove every arrival in arrivals {
    every time in arrival.times {
      job.gets_to(arrival.first_day * wall.day_seconds + time, day)
    }
  }

  prove every due: Int {
    every target: Int {
      if room.brings(arrivals, due, target) { job.fires(due, job.clocks.instant_of(target)) }
    }
  } by {
    if room.free_from <= due.floor_mod(wall.day_seconds) < room.free_until {
      landing_fires(job, due, day, job.clocks.instant_of(target))
    } else {
      merge_fires(job, due, day, job.clocks.instant_of(target))
    }
  }
}

// Whether this is the room that a policy's moves find on a day that isn't a holiday.
spec fn is_room_of(job: Job, room: Room) -> Bool {
  open = OpenDay { cron: job.cron, clocks: job.clocks, day: room.day }
  job.policy is :next_business_day | :previous_business_day
    and not job.is_holiday(room.day)
    and room.is_of(open, job.policy is :next_business_day, not job.is_business_day(room.day))
}

// A room's free times, and the firing that it merges the others into, are those of the rules.
proof fn same_room(job: Job, room: Room) {
  spec day = room.day

  require is_room_of(job, room)

  claim every time: wall.TimeOfDay {
    (room.free_from <= time < room.free_until)
      == (job.has_room(day, time) and job.can_take(day, time))
  }

  claim if room.met is some(met) {
    job.has_own_at(day, job.clocks.instant_of(met)) and every at: Int {
      if job.has_own_at(day, at) { not job.precedes(at, job.clocks.instant_of(met)) }
    }
  }
}
