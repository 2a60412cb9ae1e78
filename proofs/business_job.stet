// Shows that the rules in business_job.stet can be worked out one hop at a time.
part of business_job

// Whether no business day from `reached` to just short of `day` can take a time of day.
internal spec fn BusinessJob.sends_on(self, reached: Int, day: Int, time: Int) -> Bool {
  every other in min(reached, day)..max(reached, day) + 1 {
    if other != day and @open.has(other) { not @on(other).can_take(time) }
  }
}

// The offset leads from `source` to `reached`, which isn't beyond `day`.
internal proof fn counts_from(job: BusinessJob, source: Int, reached: Int, day: Int, offset: Int) {
  require offset != 0, job.open.has(source), job.open.has(reached), job.open.has(day)
  require job.open.overshoot(source, reached, offset) == 0, not precedes(day, reached, offset > 0)

  claim every time: wall.TimeOfDay {
    job.counts_to(source, time, offset, day)
      == (job.on(day).can_take(time) and job.sends_on(reached, day, time))
  }
}

// Whatever is counted to `day` from no further on than would reach `reached` was sent on from
// there.
internal proof fn counts_past(job: BusinessJob, reached: Int, day: Int, offset: Int) {
  require offset != 0, not precedes(day, reached, offset > 0), job.open.has(reached)

  claim every from: Int {
    every time: wall.TimeOfDay {
      if job.counts_to(from, time, offset, day) and job.open.overshoot(from, reached, offset) >= 0 {
        job.sends_on(reached, day, time)
      }
    }
  }
}

// Going back one more business day only lets through the times that it can't take either.
internal proof fn sends_on_further(job: BusinessJob, further: Int, reached: Int, day: Int) {
  require job.open.has(further), job.open.has(reached)
  require (further < reached <= day and job.open.rank(further) == job.open.rank(reached) - 1)
    or (day <= reached < further and job.open.rank(further) == job.open.rank(reached) + 1)

  claim every time: wall.TimeOfDay {
    job.sends_on(further, day, time)
      == (job.sends_on(reached, day, time) and not job.on(further).can_take(time))
  }

  prove every other in min(further, reached) + 1..max(further, reached) {
    not job.open.has(other)
  } by {
    ranks_rise(job.open, min(further, reached), other)
    ranks_rise(job.open, other, max(further, reached))
  }
}

// Gathering causes into firings keeps them true.
internal proof fn still_explained(
  job: BusinessJob,
  offset: Int,
  placed: [business_firing.Placed],
  firings: [BusinessFiring],
) {
  require every each in placed {
    job.is_explained(each.cause, offset, job.clocks.instant_of(each.target))
  }

  require business_firing.come_from(firings, placed, job.clocks)
  require every firing in firings { not firing.causes.is_empty() }
  claim job.explains(firings, offset)
}

// A job only runs on a business day that the offset can lead to, or beyond.
internal proof fn runs_are_counted(job: BusinessJob, offset: Int) {
  claim every instant: Int {
    day = job.clocks.day_at(instant)
    if job.runs_at(offset, instant) {
      job.open.has(day) and any from: Int {
        job.open.has(from) and job.open.overshoot(from, day, offset) >= 0
      }
    }
  }

  prove every due: Int {
    every rolled: Int {
      if job.rolls_to(due, rolled) { job.open.has(job.clocks.firing_day(rolled)) }
    }
  }
}

// Nothing runs after the last firing, so the job has as many runs left as there are firings.
internal proof fn no_runs_left(
  job: BusinessJob,
  firings: List<BusinessFiring>,
  offset: Int,
  after: Moment,
) {
  require business_firing.is_increasing(firings), job.explains(firings, offset)
  require every firing in firings { firing.at > after and firing.is_true_to(job.clocks) }
  require every instant: Int {
    if job.runs_at(offset, instant) and instant > after.seconds() { includes(firings, instant) }
  }

  claim job.has_runs_left(firings.size, offset, after)

  prove every firing in firings {
    job.is_explained(firing.causes[0], offset, firing.at.seconds())
  }

  // So these firings' instants are the list that has_runs_left asks for.
  runs = Runs { instants: firings.map(firing => firing.at.seconds()) }
  prove job.are_all_runs(runs, offset, after)
}
