// Relates the lists that offset.stet works with to the rules in business_job.stet.
part of offset

spec fn are_counted_on(
  rolled: [Placed],
  counted: [Placed],
  start: Int,
  end: Int,
  hop: Hop,
  is_sent_further: Bool,
) -> Bool {
  (every each in counted {
    each.shift.counted_from == time.Date.from_day_number(hop.from)
      and each.shift.is_sent_further == is_sent_further
      and any before in rolled {
        start <= before.time_of_day() < end
          and each.target == hop.to * wall.day_seconds + before.time_of_day()
          and each.dues.first == before.dues.first
          and each.dues.last == before.dues.last
      }
  })
    and every before in rolled {
      if start <= before.time_of_day() < end {
        have_target(counted, hop.to * wall.day_seconds + before.time_of_day())
      }
    }
}

// Whether the roll leaves a due time on `from` with this time of day, and the offset takes it to
// `day`.
spec fn comes_to(job: BusinessJob, offset: Int, from: Int, time: Int, day: Int) -> Bool {
  opaque
  job.counts_to(from, time, offset, day) and any due: Int {
    any rolled: Int {
      job.rolls_to(due, rolled)
        and job.clocks.firing_day(rolled) == from
        and rolled.floor_mod(wall.day_seconds) == time
    }
  }
}

// Whether a search for what comes to `day` has got as far as the hop `next`, which sends on the
// times from `start`. It has then placed all that the hops before that one bring.
spec fn is_counted_until(
  next: Hop,
  start: Int,
  placed: [Placed],
  job: BusinessJob,
  offset: Int,
  day: Int,
) -> Bool {
  next.spans(job.open, offset)
    and not wall.precedes(day, next.to, offset > 0)
    and (every time: wall.TimeOfDay { job.sends_on(next.to, day, time) == (time >= start) })
    and are_counted_rightly(placed, job, offset, day)
    and every from: Int {
      every time: wall.TimeOfDay {
        if comes_to(job, offset, from, time, day)
            and job.open.overshoot(from, next.to, offset) < 0 {
          have_target(placed, day * wall.day_seconds + time)
        }
      }
    }
}

// Whether the times of day that a hop brings to `day` are those from `start` to before `end`.
spec fn sends_between(
  job: BusinessJob,
  offset: Int,
  hop: Hop,
  day: Int,
  start: Int,
  end: Int,
) -> Bool {
  offset != 0
    and hop.spans(job.open, offset)
    and job.open.has(day)
    and not wall.precedes(day, hop.to, offset > 0)
    and (every time: wall.TimeOfDay { job.sends_on(hop.to, day, time) == (time >= start) })
    and every time: wall.TimeOfDay { job.on(day).can_take(time) == (time < end) }
}

// Whether they're counted rightly, and have all that a hop brings to `day`.
spec fn are_all_of_hop(
  counted: [Placed],
  job: BusinessJob,
  offset: Int,
  hop: Hop,
  day: Int,
) -> Bool {
  are_counted_rightly(counted, job, offset, day) and every from: Int {
    every time: wall.TimeOfDay {
      if comes_to(job, offset, from, time, day) and job.open.overshoot(from, hop.to, offset) == 0 {
        have_target(counted, day * wall.day_seconds + time)
      }
    }
  }
}

// What's counted from one hop's first day to `day` is what the rules say.
proof fn hop_is_right(
  job: BusinessJob,
  offset: Int,
  hop: Hop,
  day: time.DayNumber,
  rolled: [Placed],
  counted: [Placed],
  start: Int,
  end: Int,
) {
  require sends_between(job, offset, hop, day, start, end)
  require are_counted_on(
    rolled,
    counted,
    start,
    end,
    Hop { from: hop.from, to: day },
    hop.to != day,
  )
  require roll.are_rolled_rightly(rolled, job, hop.from)
  require every due: Int {
    every target: Int {
      if job.rolls_to(due, target) and job.clocks.firing_day(target) == hop.from {
        have_target(rolled, target)
      }
    }
  }

  claim are_all_of_hop(counted, job, offset, hop, day)

  counts_from(job, hop.from, hop.to, day, offset)
  prove every before in rolled {
    if start <= before.time_of_day() < end {
      job.lands_at(
        before.target,
        offset,
        job.clocks.instant_of(day * wall.day_seconds + before.time_of_day()),
      )
    }
  }
}

proof fn all_are_counted(job: BusinessJob, offset: Int, day: time.DayNumber, placed: [Placed]) {
  require offset != 0
  require every from: Int {
    every time: wall.TimeOfDay {
      if comes_to(job, offset, from, time, day) {
        have_target(placed, day * wall.day_seconds + time)
      }
    }
  }

  claim every instant: Int {
    if job.runs_at(offset, instant) and job.clocks.day_at(instant) == day {
      have_instant(placed, job.clocks, instant)
    }
  }

  prove every due: Int {
    every rolled: Int {
      from = job.clocks.firing_day(rolled)
      time = rolled.floor_mod(wall.day_seconds)
      if job.rolls_to(due, rolled) and job.counts_to(from, time, offset, day) {
        rolled % wall.minute_seconds == 0 and comes_to(job, offset, from, time, day)
      }
    }
  }
}
