// Shows that the rules in business_job.stet can be worked out one hop at a time.
part of business_job

// Whether no business day from `reached` to just short of `day` can take a time of day.
internal spec fn BusinessJob.sends_on(self, reached: Int, day: Int, time: Int) -> Bool {
  every other in min(reached, day)..max(reached, day) + 1 {
    if other != day and @open.has(other) { not @on(other).can_take(time) }
  }
}

// The offset leads from `source` to `reached`, which isn't beyond `day`.
internal proof fn counts_from(job: BusinessJob, source: Int, reached: Int, day: Int, offset: Int) {
  require offset != 0, job.open.has(source), job.open.has(reached), job.open.has(day)
  require job.open.overshoot(source, reached, offset) == 0, not precedes(day, reached, offset > 0)

  claim every time: wall.TimeOfDay {
    job.counts_to(source, time, offset, day)
      == (job.on(day).can_take(time) and job.sends_on(reached, day, time))
  }
}

// `further` is the next business day from `reached`, going away from `day`.
internal proof fn steps_back(job: BusinessJob, further: Int, reached: Int, day: Int, offset: Int) {
  require offset != 0, not precedes(day, further, offset > 0)
  require job.open.has(further), job.open.has(reached)
  require (further < reached <= day and job.open.rank(further) == job.open.rank(reached) - 1)
    or (day <= reached < further and job.open.rank(further) == job.open.rank(reached) + 1)

  // It only lets through the times that it can't take either.
  claim every time: wall.TimeOfDay {
    job.sends_on(further, day, time)
      == (job.sends_on(reached, day, time) and not job.on(further).can_take(time))
  }

  // Whatever gets to `day`, though its offset leads no nearer than `further`, was sent on from
  // there.
  claim every from: Int {
    every time: wall.TimeOfDay {
      if job.counts_to(from, time, offset, day) and job.open.overshoot(from, further, offset) >= 0 {
        job.sends_on(further, day, time)
      }
    }
  }
}

// Like is_explained, for a cause that's still on its way to a firing.
internal spec fn BusinessJob.is_placed_rightly(
  self,
  placed: business_firing.Placed,
  offset: Int,
) -> Bool {
  instant = @clocks.instant_of(placed.target)
  from = rolled_day(placed.shift, @clocks.day_at(instant))
  @fires(placed.dues.first, from, offset, instant)
    and @fires(placed.dues.last, from, offset, instant)
}

// A job only runs on a business day that the offset can lead to, or beyond.
internal proof fn runs_are_counted(job: BusinessJob, offset: Int) {
  claim every instant: Int {
    day = job.clocks.day_at(instant)
    if job.runs_at(offset, instant) {
      job.open.has(day) and any from: Int {
        job.open.has(from) and job.open.overshoot(from, day, offset) >= 0
      }
    }
  }
}

// Whether a search for `count` firings has these, once it has been through `rank` business days.
// They're the job's next runs, and unless there are enough, none on those days is left out.
internal spec fn BusinessJob.is_searched_to(
  self,
  rank: Int,
  firings: [BusinessFiring],
  offset: Int,
  after: Moment,
  count: Int,
) -> Bool {
  is_each_right = every firing in firings {
    firing.at > after
      and firing.is_true_to(@clocks)
      and @open.has(firing.day())
      and @open.rank(firing.day()) < rank
      and every cause in firing.causes {
        @open.is_counted_rightly(cause.shift, firing.day(), offset)
      }
  }

  has_all = every instant: Int {
    if @runs_at(offset, instant)
        and instant > after.seconds()
        and @open.rank(@clocks.day_at(instant)) < rank {
      includes(firings, instant)
    }
  }

  is_each_right
    and business_firing.is_increasing(firings)
    and @explains(firings, offset)
    and @has_no_other_runs(firings, offset, after)
    and (firings.size >= count or has_all)
}

// Nothing runs after the last firing, so the job has as many runs left as there are firings.
internal proof fn no_runs_left(
  job: BusinessJob,
  firings: List<BusinessFiring>,
  offset: Int,
  after: Moment,
) {
  require business_firing.is_increasing(firings), job.explains(firings, offset)
  require every firing in firings { firing.at > after and firing.is_true_to(job.clocks) }
  require every instant: Int {
    if job.runs_at(offset, instant) and instant > after.seconds() { includes(firings, instant) }
  }

  claim job.has_runs_left(firings.size, offset, after)

  prove every firing in firings {
    job.is_explained(firing.causes[0], offset, firing.at.seconds())
  }

  // So these firings' instants are the list that has_runs_left asks for.
  runs = Runs { instants: firings.map(firing => firing.at.seconds()) }
  prove job.are_all_runs(runs, offset, after)
}

// The roll leaves a due time on a whole minute of a business day.
internal proof fn rolls_to_open_day(job: BusinessJob) {
  claim every due: Int {
    every rolled: Int {
      if job.rolls_to(due, rolled) {
        job.open.has(job.clocks.firing_day(rolled)) and rolled % wall.minute_seconds == 0
      }
    }
  }
}

// A due time fires at one instant at most.
proof fn fires_once(job: BusinessJob, offset: Int) {
  claim every due: Int {
    every from: Int {
      every instant: Int {
        if job.fires(due, from, offset, instant) { job.fires_only_at(due, offset, instant) }
      }
    }
  }

  prove every due: Int {
    every a: Int {
      every b: Int {
        if job.rolls_to(due, a) and job.rolls_to(due, b) { a == b }
      }
    }
  }

  prove every rolled: Int {
    every a: Int {
      every b: Int {
        if job.lands_at(rolled, offset, a) and job.lands_at(rolled, offset, b) { a == b }
      }
    }
  }
}

spec fn BusinessJob.fires_only_at(self, due: Int, offset: Int, instant: Int) -> Bool {
  every from: Int {
    every other: Int {
      if @fires(due, from, offset, other) { other == instant }
    }
  }
}

// Each due time that a firing names fires then, and so no other firing names it.
internal proof fn named_times_fire(job: BusinessJob, offset: Int, firings: [BusinessFiring]) {
  require job.explains(firings, offset)
  require every firing in firings { firing.is_true_to(job.clocks) }

  claim every firing in firings {
    firing.day() == job.clocks.day_at(firing.at.seconds())
      and not firing.causes.is_empty()
      and every cause in firing.causes {
        job.fires(
          wall.unlabel(cause.first_due),
          rolled_day(cause.shift, firing.day()),
          offset,
          firing.at.seconds(),
        )
          and job.fires(
            wall.unlabel(cause.last_due),
            rolled_day(cause.shift, firing.day()),
            offset,
            firing.at.seconds(),
          )
      }
  }

  claim every a in firings {
    every b in firings {
      every due: Int {
        if a.names(due) and b.names(due) { a.at == b.at }
      }
    }
  }

  fires_once(job, offset)
  prove every firing in firings {
    every due: Int {
      if firing.names(due) {
        job.fires_only_at(due, offset, firing.at.seconds())
          and any from: Int { job.fires(due, from, offset, firing.at.seconds()) }
      }
    }
  }
}

proof fn roll_keeps_its_month(job: BusinessJob, due: Int, rolled: Int, day: Int) {
  spec from = job.clocks.firing_day(due)
  spec time = due.floor_mod(day_seconds)

  require job.roll.is_modified, job.rolls_to(due, rolled)
  require job.can_take(day, time), month_of(day) == month_of(from)

  claim month_of(job.clocks.firing_day(rolled)) == month_of(from)

  prove job.stops(day, time) and job.open.has(job.clocks.firing_day(rolled))
}

internal proof fn keeps_its_month(job: BusinessJob, offset: Int) {
  claim every due: Int {
    every from: Int {
      every instant: Int {
        every day: time.DayNumber {
          month = month_of(job.clocks.firing_day(due))
          if job.roll.is_modified
              and job.fires(due, from, offset, instant)
              and month_of(day) == month
              and job.can_take(day, due.floor_mod(day_seconds)) {
            month_of(from) == month
          }
        }
      }
    }
  }

  prove every due: Int {
    every rolled: Int {
      every day: time.DayNumber {
        month = month_of(job.clocks.firing_day(due))
        if job.roll.is_modified
            and job.rolls_to(due, rolled)
            and month_of(day) == month
            and job.can_take(day, due.floor_mod(day_seconds)) {
          month_of(job.clocks.firing_day(rolled)) == month
        }
      }
    }
  } by {
    roll_keeps_its_month(job, due, rolled, day)
  }
}

internal proof fn counts_exactly(job: BusinessJob, offset: Int) {
  claim every due: Int {
    every from: Int {
      every instant: Int {
        if job.fires(due, from, offset, instant) {
          job.is_exact_unless_gap(from, offset, job.clocks.day_at(instant))
        }
      }
    }
  }

  rolls_to_open_day(job)
}

// A move that any day would stop has a first such day.
proof fn first_stop(
  job: BusinessJob,
  from: time.DayNumber,
  time: Int,
  limit: Int,
  is_turned: Bool,
) {
  spec is_forward = job.roll.is_forward != is_turned

  require not job.open.has(from), job.turns(from, time) == is_turned
  require job.stops(limit, time), precedes(from, limit, is_forward)
  decreases (limit - from).abs()

  claim any day in min(from, limit)..max(from, limit) + 1 { job.moves(from, time, day, is_turned) }

  prove every other in min(from, limit) + 1..max(from, limit) {
    if job.stops(other, time) {
      any day in min(from, limit)..max(from, limit) + 1 { job.moves(from, time, day, is_turned) }
    }
  } by {
    first_stop(job, from, time, other, is_turned)
  }
}

// A day that has any due time of its own has one that a move meets first.
proof fn first_met(open: OpenDay, own: Int, is_forward: Bool) {
  require open.has_own(own)
  decreases if is_forward {
    own - first_day * day_seconds
  } else {
    (last_day + 1) * day_seconds - own
  }

  claim any met: Int { open.is_met(met, is_forward) }

  prove every other: Int {
    if open.has_own(other) and precedes(other, own, is_forward) {
      any met: Int { open.is_met(met, is_forward) }
    }
  } by {
    first_met(open, other, is_forward)
  }
}

proof fn stop_puts(open: OpenDay, time: wall.TimeOfDay, is_forward: Bool) {
  require open.stops(time), first_day <= open.day <= last_day
  claim any target: Int {
    open.puts(time, is_forward, target) and open.clocks.firing_day(target) == open.day
  }

  prove every own: Int {
    if open.has_own(own) {
      any met: Int { open.is_met(met, is_forward) }
    }
  } by {
    first_met(open, own, is_forward)
  }
}

// The roll takes a due time no further than a business day on either side that can take it.
internal proof fn roll_ends(job: BusinessJob, due: Int, before: Int, later: Int) {
  spec from = job.clocks.firing_day(due)
  spec time = due.floor_mod(day_seconds)
  spec is_turned = job.turns(from, time)
  spec is_forward = job.roll.is_forward != is_turned

  require job.cron.is_due(due), before <= from <= later
  require job.can_take(before, time), job.can_take(later, time)

  claim any rolled: Int {
    job.rolls_to(due, rolled) and before <= job.clocks.firing_day(rolled) <= later
  }

  if job.open.has(from) { return }

  first_stop(job, from, time, if is_forward { later } else { before }, is_turned)
  prove every day in before..later + 1 {
    if job.moves(from, time, day, is_turned) {
      any rolled: Int {
        job.rolls_to(due, rolled) and job.clocks.firing_day(rolled) == day
      }
    }
  } by {
    stop_puts(job.on(day), time, is_forward)
  }
}

// An offset that has any day to end on has a first one.
internal proof fn offset_ends(job: BusinessJob, due: Int, rolled: Int, offset: Int, far: Int) {
  spec from = job.clocks.firing_day(rolled)
  spec time = rolled.floor_mod(day_seconds)

  require job.rolls_to(due, rolled), job.is_far_enough(from, time, offset, far)
  decreases if offset > 0 { far - first_day } else { last_day - far }

  claim any instant: Int { job.fires(due, from, offset, instant) }

  rolls_to_open_day(job)
  if offset == 0 {
    prove job.fires(due, from, offset, job.clocks.instant_of(rolled))
    return
  }

  prove every other in first_day..last_day + 1 {
    if precedes(other, far, offset > 0) and job.is_far_enough(from, time, offset, other) {
      any instant: Int { job.fires(due, from, offset, instant) }
    }
  } by {
    offset_ends(job, due, rolled, offset, other)
  }

  prove if job.counts_to(from, time, offset, far) {
    job.fires(due, from, offset, job.clocks.instant_of(job.on(far).wall_at(time)))
  }
}
