// Shows that the rules in job.stet can be worked out one day at a time, as holidays.stet does.
part of job

// Whether a day has a firing that isn't shifted.
internal spec fn Job.has_own_firing(self, day: Int) -> Bool {
  any due: Int { @stays(due) and @clocks.firing_day(due) == day }
}

// Whether a day stops the moves that have this time of day.
internal spec fn Job.blocks(self, day: Int, time: Int) -> Bool {
  @has_own_firing(day) or @can_take(day, time)
}

// Whether no day between these two stops the moves that have this time of day.
internal spec fn Job.is_clear(self, from: Int, to: Int, time: Int) -> Bool {
  every day in min(from, to) + 1..max(from, to) { not @blocks(day, time) }
}

// Whether a due time is moved at least as far as a day.
internal spec fn Job.gets_to(self, due: Int, day: Int) -> Bool {
  from = @clocks.firing_day(due)
  @moves(due) and @precedes(from, day) and @is_clear(from, day, due.floor_mod(day_seconds))
}

// Whether a move would get to a time of day on this day before it reached a firing that stays.
internal spec fn Job.has_room(self, day: Int, time: Int) -> Bool {
  first_day <= day <= last_day and every own: Int {
    if @stays(own) and @clocks.firing_day(own) == day {
      @precedes(@clocks.instant_of(day * day_seconds + time), @clocks.instant_of(own))
    }
  }
}

internal spec fn Job.has_own_at(self, day: Int, instant: Int) -> Bool {
  opaque
  any due: Int {
    @stays(due) and @clocks.firing_day(due) == day and @clocks.instant_of(due) == instant
  }
}

// Whether a due time is moved to an instant of a day, without being merged on the way.
internal spec fn Job.lands_at(self, due: Int, day: Int, instant: Int) -> Bool {
  time = due.floor_mod(day_seconds)
  @gets_to(due, day)
    and @has_room(day, time)
    and @can_take(day, time)
    and @clocks.instant_of(day * day_seconds + time) == instant
}

internal spec fn Job.has_landing_at(self, day: Int, instant: Int) -> Bool {
  opaque
  any due: Int { @lands_at(due, day, instant) }
}

// Nothing gets to a day from beyond one that stops every move that's left.
internal proof fn stops_at(job: Job, source: Int, day: Int) {
  require job.precedes(source, day)
  claim if not job.is_holiday(source) and every time: wall.TimeOfDay {
    time > job.cron.latest_time or job.blocks(source, time) or not job.is_clear(source, day, time)
  } {
    every due: Int {
      if job.gets_to(due, day) { job.precedes(source, job.clocks.firing_day(due)) }
    }
  }
}

// A day's runs are its own firings, and those that land on it.
internal proof fn runs_of_day(job: Job, day: Int) {
  require first_day <= day <= last_day
  claim every instant: Int {
    (job.runs_at(instant) and job.clocks.day_at(instant) == day)
      == (job.has_own_at(day, instant) or job.has_landing_at(day, instant))
  }

  claim if not job.is_business_day(day) or job.policy is :keep | :skip {
    every instant: Int { not job.has_landing_at(day, instant) }
  }

  prove every due: Int {
    every instant: Int {
      if job.lands_at(due, day, instant) { job.fires(due, instant) }
    }
  } by {
    landing_fires(job, due, day, instant)
  }

  prove every due: Int {
    every stop: Int {
      instant = job.clocks.instant_of(stop)
      if job.moves_to(due, stop) and job.clocks.firing_day(stop) == day {
        job.has_own_at(day, instant) or job.lands_at(due, day, instant)
      }
    }
  } by {
    move_lands(job, due, stop)
  }
}

internal proof fn landing_fires(job: Job, due: Int, day: Int, instant: Int) {
  require job.lands_at(due, day, instant)
  claim job.fires(due, instant)

  prove every other: Int {
    if job.is_stop(due, other) { not job.precedes(job.clocks.instant_of(other), instant) }
  }

  // No stop comes sooner, so it moves to its own time of day on this day.
  prove job.moves_to(due, day * day_seconds + due.floor_mod(day_seconds))
}

// A move that gets to a day and can't land there is merged into the first firing that it meets.
internal proof fn merge_fires(job: Job, due: Int, day: Int, instant: Int) {
  spec time = due.floor_mod(day_seconds)

  require first_day <= day <= last_day, job.gets_to(due, day)
  require not (job.has_room(day, time) and job.can_take(day, time))
  require job.has_own_at(day, instant)
  require every at: Int {
    if job.has_own_at(day, at) { not job.precedes(at, instant) }
  }

  claim job.fires(due, instant)

  target = day * day_seconds + time
  prove every own: Int {
    if job.stays(own) and job.clocks.firing_day(own) == day {
      job.has_own_at(day, job.clocks.instant_of(own))
    }
  }

  prove every own: Int {
    if job.stays(own)
        and job.clocks.firing_day(own) == day
        and job.clocks.instant_of(own) == instant {
      job.moves_to(due, own)
    }
  } by {
    own_stops(job, due, own)
  }
}

proof fn own_stops(job: Job, due: Int, own: Int) {
  spec day = job.clocks.firing_day(own)
  spec instant = job.clocks.instant_of(own)
  spec time = due.floor_mod(day_seconds)

  require first_day <= day <= last_day, job.gets_to(due, day), job.stays(own)
  require not (job.has_room(day, time) and job.can_take(day, time))
  require every other: Int {
    if job.stays(other) and job.clocks.firing_day(other) == day {
      not job.precedes(job.clocks.instant_of(other), instant)
    }
  }

  claim job.moves_to(due, own)

  target = day * day_seconds + time
  prove every other: Int {
    if job.is_stop(due, other) { not job.precedes(job.clocks.instant_of(other), instant) }
  } by {
    stop_blocks(job, due, other)
  }
}

proof fn stop_blocks(job: Job, due: Int, stop: Int) {
  require job.is_stop(due, stop)
  claim job.blocks(job.clocks.firing_day(stop), due.floor_mod(day_seconds))
}

proof fn move_lands(job: Job, due: Int, stop: Int) {
  spec day = job.clocks.firing_day(stop)
  spec instant = job.clocks.instant_of(stop)

  require job.moves_to(due, stop), first_day <= day <= last_day

  claim job.has_own_at(day, instant) or job.lands_at(due, day, instant)

  prove every other: Int {
    if job.is_stop(due, other) { not job.precedes(job.clocks.firing_day(other), day) }
  }

  prove job.gets_to(due, day)
  if job.stays(stop) { return }

  // A firing that stays is a stop too, so one that it reached first would be at the same instant.
  prove every own: Int {
    if job.stays(own) and job.clocks.firing_day(own) == day {
      job.is_stop(due, own) and job.has_own_at(day, job.clocks.instant_of(own))
    }
  }
}

// No run is later than the year 9999.
internal proof fn none_left(job: Job, firings: List<Firing>, after: Moment) {
  require job.kinds.size == last_day + 1 - first_day
  require is_increasing(firings), job.are_next_runs(firings, after)
  require every firing in firings { firing.at > after and firing.is_true_to(job.clocks) }
  require every instant: Int {
    if job.runs_at(instant)
        and instant > after.seconds()
        and job.clocks.day_at(instant) <= last_day {
      includes(firings, instant)
    }
  }

  claim job.has_runs_left(firings.size, after)

  prove every instant: Int {
    if job.runs_at(instant) { job.clocks.day_at(instant) <= last_day }
  }

  // So these firings' instants are the list that has_runs_left asks for.
  runs = Runs { instants: firings.map(firing => firing.at.seconds()) }
  prove job.are_all_runs(runs, after)
}

// A move that has any stop has a first one, so it isn't lost.
internal proof fn move_ends(job: Job, due: Int, stop: Int) {
  spec from = job.clocks.instant_of(due)
  spec limit = job.clocks.instant_of(stop)

  require job.moves(due), job.is_stop(due, stop), -(1 << 60) <= stop <= 1 << 60
  decreases (limit - from).abs()

  claim job.runs_within(from, limit)

  time_zone.firing_order(job.clocks, due, stop)
  prove every other: Int {
    if job.is_stop(due, other) and job.precedes(job.clocks.instant_of(other), limit) {
      job.runs_within(from, limit)
    }
  } by {
    move_ends(job, due, other)
  }

  prove if job.moves_to(due, stop) { job.fires(due, limit) and job.runs_at(limit) }
}

// Whether the job runs after a move has left `from`, and no further on than `limit`.
internal spec fn Job.runs_within(self, from: Int, limit: Int) -> Bool {
  any instant: Int {
    @runs_at(instant) and @precedes(from, instant) and not @precedes(limit, instant)
  }
}

// A due time fires at one instant at most, and passes no unshifted firing on the way there.
proof fn fires_once(job: Job, due: Int, instant: Int) {
  spec from = job.clocks.instant_of(due)

  about job.fires(due, instant)

  require job.fires(due, instant)

  claim every again: Int {
    if job.fires(due, again) { again == instant }
  }

  claim every other: Int {
    if job.stays(other) {
      not (min(from, instant) < job.clocks.instant_of(other) < max(from, instant))
    }
  }

  unfold job.fires(due, instant)
}

// A job runs when it's due, or else it has been moved to a business day.
internal proof fn runs_are_due(job: Job) {
  claim every instant: Int {
    if job.runs_at(instant)
        and (job.policy is :keep | :skip or not job.is_business_day(job.clocks.day_at(instant))) {
      any due: Int {
        job.cron.is_due(due) and job.clocks.first_reaches(instant, due)
      }
    }
  }
}

// A due time that isn't on a holiday makes the job run, unless the year 9999 has ended by then.
internal proof fn due_times_run(job: Job, firings: [Firing]) {
  require every firing in firings { firing.is_true_to(job.clocks) }
  claim every due: Int {
    every instant: Int {
      if job.cron.is_due(due)
          and job.clocks.first_reaches(instant, due)
          and (job.policy is :keep or not job.is_holiday(job.clocks.day_at(instant)))
          and any firing in firings { instant <= firing.at.seconds() } {
        job.runs_at(instant)
      }
    }
  }
}
