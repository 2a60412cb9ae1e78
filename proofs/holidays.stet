// Relates the lists that holidays.stet works with to the rules in job.stet.
part of holidays

// A day's batches are its own firings, unless it's a holiday that the policy empties.
proof fn own_firings(job: Job, timetable: Timetable, day: time.DayNumber, batches: [Batch]) {
  spec is_open = job.policy is :keep or not job.is_holiday(day)

  require every due: Int {
    have_due(batches, due) == (job.cron.is_due(due) and job.clocks.firing_day(due) == day)
  }

  require identical(job.clocks, timetable.clocks)

  claim every instant: Int {
    job.has_own_at(day, instant) == (is_open and have_instant(job.clocks, batches, instant))
  }

  claim if is_open {
    every due: Int {
      if have_due(batches, due) { job.fires(due, job.clocks.instant_of(due)) }
    }
  }
}

// The arrivals that find room among a day's own firings are those that the rules land there.
proof fn arrivals_land(
  job: Job,
  day: time.DayNumber,
  own: List<Firing>,
  arrivals: [Displaced<Text>],
) {
  spec landing = Landing.of(job, day, own)

  require fit_day(own, job.clocks, day), job.policy is :next_business_day | :previous_business_day
  require every instant: Int { includes(own, instant) == job.has_own_at(day, instant) }
  require every due: Int { arrives(arrivals, due) == job.gets_to(due, day) }

  claim every instant: Int {
    job.has_landing_at(day, instant)
      == any arrival in arrivals { landing.would_land(arrival.times, instant) }
  }

  same_room(job, day, own)
  prove every arrival in arrivals {
    every time in arrival.times {
      if landing.has_room(time) {
        job.lands_at(
          arrival.first_day * wall.day_seconds + time,
          day,
          job.clocks.instant_of(day * wall.day_seconds + time),
        )
      }
    }
  }
}

// A move that gets to its time before the nearest of a day's own firings is before them all.
proof fn same_room(job: Job, day: time.DayNumber, own: List<Firing>) {
  require fit_day(own, job.clocks, day), job.policy is :next_business_day | :previous_business_day
  require every instant: Int { includes(own, instant) == job.has_own_at(day, instant) }
  claim every time: Int {
    Landing.of(job, day, own).has_room(time)
      == (job.has_room(day, time) and job.can_take(day, time))
  }

  prove every due: Int {
    if job.stays(due) and job.clocks.firing_day(due) == day {
      job.has_own_at(day, job.clocks.instant_of(due))
    }
  }

  prove if own.size > 0 { job.has_own_at(day, Landing.of(job, day, own).met()) }
}

// A day as arrivals find it.
spec data Landing {
  clocks: TimeZone,
  day: Int,
  is_business_day: Bool,
  own: List<Firing>,
  is_forward: Bool,
}

spec fn Landing.of(job: Job, day: Int, own: List<Firing>) -> Landing {
  Landing {
    clocks: job.clocks,
    day,
    is_business_day: job.is_business_day(day),
    own,
    is_forward: job.policy is :next_business_day,
  }
}

// The instant of the first of its own firings that a move would meet, if it has any.
spec fn Landing.met(self) -> Int {
  if @own.size == 0 {
    0
  } else {
    @own[if @is_forward { 0 } else { @own.size - 1 }].at.seconds()
  }
}

// Whether a move keeps this time of day.
spec fn Landing.has_room(self, time: Int) -> Bool {
  target = @day * wall.day_seconds + time
  @is_business_day
    and @clocks.firing_day(target) == @day
    and (@own.size == 0 or wall.precedes(@clocks.instant_of(target), @met(), @is_forward))
}

// Whether one of these times of day has room, and would fire at this instant.
spec fn Landing.would_land(self, times: [wall.TimeOfDay], instant: Int) -> Bool {
  any time in times {
    @has_room(time) and @clocks.instant_of(@day * wall.day_seconds + time) == instant
  }
}

// Whether a due time is an arrival that ends up at an instant, by being moved or merged.
spec fn Landing.brings(self, arrivals: [Displaced<Text>], due: Int, instant: Int) -> Bool {
  opaque
  time = due.floor_mod(wall.day_seconds)
  arrives(arrivals, due)
    and if @has_room(time) {
      @clocks.instant_of(@day * wall.day_seconds + time) == instant
    } else {
      @own.size > 0 and @met() == instant
    }
}

// Whether each due time that the firings name is the day's own, or an arrival that ends up there.
spec fn Landing.accounts_for(self, firings: [Firing], arrivals: [Displaced<Text>]) -> Bool {
  every firing in firings {
    instant = firing.at.seconds()
    every due: Int {
      if firing.names(due) { cite(@own, due, instant) or @brings(arrivals, due, instant) }
    }
  }
}

// Each arrival that's moved or merged on a day ends up where the rules say.
proof fn arrivals_fire(
  job: Job,
  day: time.DayNumber,
  own: List<Firing>,
  arrivals: [Displaced<Text>],
  firings: [Firing],
) {
  spec landing = Landing.of(job, day, own)

  require job.policy is :next_business_day | :previous_business_day
  require fit_day(own, job.clocks, day), job.explains(own)
  require every instant: Int { includes(own, instant) == job.has_own_at(day, instant) }
  require every due: Int { arrives(arrivals, due) == job.gets_to(due, day) }
  require landing.accounts_for(firings, arrivals)

  claim job.explains(firings)

  same_room(job, day, own)
  prove every due: Int {
    every instant: Int {
      if landing.brings(arrivals, due, instant) { job.fires(due, instant) }
    }
  } by {
    if landing.has_room(due.floor_mod(wall.day_seconds)) {
      landing_fires(job, due, day, instant)
    } else {
      merge_fires(job, due, day, instant)
    }
  }
}
