// Relates the lists that holidays.stet works with to the rules in job.stet.
part of holidays

// A day's batches are its own firings, unless it's a holiday that the policy empties.
proof fn own_firings(job: Job, timetable: Timetable, day: time.DayNumber, batches: [Batch]) {
  spec is_open = job.policy is :keep or not job.is_holiday(day)

  require every due: Int {
    have_due(batches, due) == (job.cron.is_due(due) and job.clocks.firing_day(due) == day)
  }

  require identical(job.clocks, timetable.clocks)

  claim every instant: Int {
    job.has_own_at(day, instant) == (is_open and timetable.have_instant(batches, instant))
  }

  claim if is_open {
    every due: Int {
      if have_due(batches, due) { job.fires(due, job.clocks.instant_of(due)) }
    }
  }

  prove every batch in batches {
    every time in batch.times { have_due(batches, batch.day * wall.day_seconds + time) }
  }
}

proof fn arrivals_land(job: Job, timetable: Timetable, day: time.DayNumber, arrivals: [Displaced]) {
  require every due: Int { arrives(arrivals, due) == job.gets_to(due, day) }
  require are_well_formed(arrivals)
  require identical(job.clocks, timetable.clocks)
  claim every instant: Int {
    job.has_landing_at(day, instant)
      == (job.is_business_day(day)
        and job.has_room(day)
        and any arrival in arrivals { would_land(timetable, arrival.times, day, instant) })
  }

  prove every arrival in arrivals {
    every time in arrival.times {
      if job.has_room(day) and job.can_take(day, time) {
        job.lands_at(
          arrival.days[0] * wall.day_seconds + time,
          day,
          job.clocks.instant_of(day * wall.day_seconds + time),
        )
      }
    }
  }
}

proof fn own_firing_exists(job: Job, day: time.DayNumber, firings: [Firing]) {
  require every instant: Int { includes(firings, instant) == job.has_own_at(day, instant) }
  claim firings.is_empty() == not job.has_own_firing(day)

  prove if firings.first() is some(first) { job.has_own_at(day, first.at.seconds()) }
  prove every due: Int {
    if job.stays(due) and job.clocks.firing_day(due) == day {
      job.has_own_at(day, job.clocks.instant_of(due))
    }
  }
}

// A day as arrivals find it.
spec data Landing {
  clocks: TimeZone,
  day: Int,
  has_room: Bool,
  own: List<Firing>,
  is_forward: Bool,
}

// Whether a due time is an arrival that ends up at an instant, by being moved or merged.
spec fn Landing.brings(self, arrivals: [Displaced], due: Int, instant: Int) -> Bool {
  opaque
  target = @day * wall.day_seconds + due.floor_mod(wall.day_seconds)
  arrives(arrivals, due)
    and if @has_room and @clocks.firing_day(target) == @day {
      @clocks.instant_of(target) == instant
    } else {
      @own.size > 0 and @own[if @is_forward { 0 } else { @own.size - 1 }].at.seconds() == instant
    }
}

// Whether each due time that the firings name is the day's own, or an arrival that ends up there.
spec fn Landing.accounts_for(self, firings: [Firing], arrivals: [Displaced]) -> Bool {
  every firing in firings {
    instant = firing.at.seconds()
    every due: Int {
      if firing.names(due) { cite(@own, due, instant) or @brings(arrivals, due, instant) }
    }
  }
}

// Each arrival that's moved or merged on a day ends up where the rules say.
proof fn arrivals_fire(
  job: Job,
  day: time.DayNumber,
  own: List<Firing>,
  arrivals: [Displaced],
  firings: [Firing],
) {
  spec has_room = job.is_business_day(day) and job.has_room(day)
  spec is_forward = job.policy is :next_business_day
  spec landing = Landing { clocks: job.clocks, day, has_room, own, is_forward }

  require fit_day(own, job.clocks, day), job.explains(own)
  require every instant: Int { includes(own, instant) == job.has_own_at(day, instant) }
  require every due: Int { arrives(arrivals, due) == job.gets_to(due, day) }
  require landing.accounts_for(firings, arrivals)

  claim job.explains(firings)

  prove every due: Int {
    every instant: Int {
      if landing.brings(arrivals, due, instant) { job.fires(due, instant) }
    }
  } by {
    if job.has_room(day) and job.can_take(day, due.floor_mod(wall.day_seconds)) {
      landing_fires(job, due, day, instant)
    } else {
      merge_fires(job, due, day, instant)
    }
  }
}
