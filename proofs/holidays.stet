// Relates the lists that holidays.stet works with to the rules in job.stet.
part of holidays

// A day's batches are its own firings, unless it's a holiday that the policy empties.
proof fn own_firings(job: Job, timetable: Timetable, day: time.DayNumber, batches: [Batch]) {
  spec is_open = job.policy is :keep or not job.is_holiday(day)

  require every due: Int {
    have_due(batches, due) == (job.cron.is_due(due) and job.clocks.firing_day(due) == day)
  }

  require identical(job.clocks, timetable.clocks)

  claim every instant: Int {
    job.has_own_at(day, instant) == (is_open and timetable.have_instant(batches, instant))
  }

  prove every batch in batches {
    every time in batch.times { have_due(batches, batch.day * wall.day_seconds + time) }
  }
}

proof fn arrivals_land(job: Job, timetable: Timetable, day: time.DayNumber, arrivals: [Displaced]) {
  require every due: Int { arrives(arrivals, due) == job.gets_to(due, day) }
  require identical(job.clocks, timetable.clocks)
  claim every instant: Int {
    job.has_landing_at(day, instant)
      == (job.is_business_day(day)
        and job.has_room(day)
        and any arrival in arrivals { would_land(timetable, arrival.batch.times, day, instant) })
  }

  prove every arrival in arrivals {
    every time in arrival.batch.times {
      due = arrival.batch.day * wall.day_seconds + time
      arrives(arrivals, due) and due.floor_mod(wall.day_seconds) == time
    }
  }

  prove every arrival in arrivals {
    every time in arrival.batch.times {
      if job.has_room(day) and job.can_take(day, time) {
        job.lands_at(
          arrival.batch.day * wall.day_seconds + time,
          day,
          job.clocks.instant_of(day * wall.day_seconds + time),
        )
      }
    }
  }
}
