// Relates the lists that roll.stet works with to the rules in business_job.stet.
part of roll

spec fn away(day: Int, distance: Int, is_forward: Bool) -> Int {
  if is_forward { day + distance } else { day - distance }
}

spec fn Barrier.is_true_to(self, timetable: Timetable, open: BusinessDays) -> Bool {
  opaque
  not precedes(@reach, @day, @is_onward) and every time: wall.TimeOfDay {
    (time < @until) == any day in min(@day + 1, @reach)..max(@day, @reach + 1) {
      day != @day and open.has(day) and open_day(timetable, day).stops(time)
    }
  }
}

// A barrier lets through the times for which the way is clear.
proof fn barrier_clears(job: BusinessJob, timetable: Timetable, barrier: Barrier) {
  require identical(job.cron, timetable.expression), identical(job.clocks, timetable.clocks)
  require barrier.is_true_to(timetable, job.open)
  claim every time: wall.TimeOfDay {
    job.is_clear(barrier.day, away(barrier.reach, 1, barrier.is_onward), time)
      == (time >= barrier.until)
  }
}

spec fn is_unshifted(each: Placed) -> Bool {
  each.is_uncounted() and each.dues.first == each.target and each.dues.last == each.target
}

// Whether these are the arrivals, each where the room puts it.
spec fn has_landed(placed: [Placed], room: Room, arrivals: [Displaced<Move>]) -> Bool {
  (every each in placed {
    each.is_uncounted()
      and room.brings(arrivals, each.dues.first, each.target)
      and room.brings(arrivals, each.dues.last, each.target)
  })
    and every target: Int {
      if room.fills(arrivals, target) { have_target(placed, target) }
    }
}

// What a room does with its arrivals is what the rules say.
proof fn landings_are_right(
  job: BusinessJob,
  room: Room,
  arrivals: [Displaced<Move>],
  placed: [Placed],
  is_turned: Bool,
) {
  spec day = room.day
  spec is_forward = job.roll.is_forward != is_turned

  require room.is_of(job.on(day), is_forward, false)
  require every due: Int { arrives(arrivals, due) == job.gets_to(due, day, is_turned) }
  require has_landed(placed, room, arrivals)

  claim are_rolled_rightly(placed, job, day)
  claim every due: Int {
    every target: Int {
      if job.is_moved_to(due, target, is_turned) and job.clocks.firing_day(target) == day {
        have_target(placed, target)
      }
    }
  }

  prove every due: Int {
    every target: Int {
      if job.gets_to(due, day, is_turned) and room.puts(due.floor_mod(wall.day_seconds), target) {
        job.clocks.firing_day(target) == day and job.rolls_to(due, target)
      }
    }
  }
}

// A search has come to the closed day `source`, and its barrier reaches as far as matters.
proof fn moves_from(
  job: BusinessJob,
  timetable: Timetable,
  barrier: Barrier,
  source: time.DayNumber,
  is_turned: Bool,
) {
  spec day = barrier.day

  require identical(job.cron, timetable.expression), identical(job.clocks, timetable.clocks)
  require barrier.is_true_to(timetable, job.open),
    barrier.is_onward == (job.roll.is_forward == is_turned)
  require precedes(day, source, barrier.is_onward), not job.open.has(source)
  require if is_turned {
    job.roll.is_modified and wall.is_month_edge(barrier.reach, source, barrier.is_onward)
  } else {
    barrier.reach == source and (not job.roll.is_modified or month_of(source) == month_of(day))
  }

  claim every time: wall.TimeOfDay {
    job.moves(source, time, day, is_turned) == (job.stops(day, time) and time >= barrier.until)
  }

  barrier_clears(job, timetable, barrier)
}

// Once the barrier stops all that its day does, nothing more gets there.
proof fn none_from_beyond(
  job: BusinessJob,
  timetable: Timetable,
  barrier: Barrier,
  source: time.DayNumber,
  is_turned: Bool,
) {
  spec is_onward = barrier.is_onward

  require identical(job.cron, timetable.expression), identical(job.clocks, timetable.clocks)
  require barrier.is_true_to(timetable, job.open), is_onward == (job.roll.is_forward == is_turned)
  require precedes(barrier.day, source, is_onward)
  require barrier.reach == away(source, -1, is_onward)
    or (is_turned and wall.is_month_edge(barrier.reach, source, is_onward))
  require every time: wall.TimeOfDay {
    if job.stops(barrier.day, time) { time < barrier.until }
  }

  claim every from: Int {
    every time: wall.TimeOfDay {
      if job.moves(from, time, barrier.day, is_turned) { precedes(from, source, is_onward) }
    }
  }

  barrier_clears(job, timetable, barrier)
}

// A modified roll only comes from another month by turning round.
proof fn none_from_outside(job: BusinessJob, day: time.DayNumber, furthest: Int, is_turned: Bool) {
  spec is_onward = job.roll.is_forward == is_turned

  require if job.roll.is_modified and not is_turned {
    wall.is_month_edge(furthest, day, is_onward)
  } else {
    furthest == wall.edge_of_time(is_onward)
  }

  claim every from: Int {
    every time: wall.TimeOfDay {
      if job.moves(from, time, day, is_turned) {
        precedes(day, from, is_onward) and not precedes(furthest, from, is_onward)
      }
    }
  }
}
