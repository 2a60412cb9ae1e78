// This file is only here for its proofs, and the package's users can't import it.
import time
import ./business_job { BusinessJob, keeps_its_month, offset_ends, roll_ends, rolled_day }
import ./dues { add_counts }
import ./firing { includes }
import ./holidaycron { DayKind, Expression, Firing, Policy, TimeZone, TooFewFirings }
import ./holidaycron { BusinessFiring, OffsetOutOfRange, Roll }
import ./job { Job, due_times_run, move_ends, runs_are_due }
import ./wall { day_seconds, month_of }

// A function that takes a closure is proved for the closures that it's given. This one can stand
// for any calendar that always gives a date the same answer, since the map may hold every date.
pub fn next_with_any_calendar(
  cron: Expression,
  clocks: TimeZone,
  after: Moment,
  count: Size,
  policy: Policy,
  days: Map<time.Date, DayKind>,
) -> List<Firing> {
  // No job runs on a day that the calendar lists as a holiday, unless that was asked for.
  claim if succeeds and policy is not :keep {
    every firing in result { days.get(firing.local.date) is not some(:holiday(_)) }
  }

  // No job runs twice for one time on the clock.
  claim if succeeds {
    every j in 0..result.size {
      every i in 0..j { result[i].local != result[j].local }
    }
  }

  next_without_harm(cron, clocks, after, count, policy, date => days.get(date) else :business)
}

pub data UnknownDate { date: time.Date }

// This stands for any calendar that fails on some dates.
pub fn next_with_failing_calendar(
  cron: Expression,
  clocks: TimeZone,
  after: Moment,
  count: Size,
  policy: Policy,
  days: Map<time.Date, DayKind>,
) -> List<Firing> {
  next_without_harm(cron, clocks, after, count, policy, date => {
    days.get(date) else fail UnknownDate { date }
  })
}

// States what must never happen to a job, without the rules in job.stet for where a move lands. So
// a mistake in those wouldn't go unnoticed just because the code had it too.
fn next_without_harm<E>(
  cron: Expression,
  clocks: TimeZone,
  after: Moment,
  count: Size,
  policy: Policy,
  calendar: readonly fn(time.Date) -> DayKind fails E,
) -> List<Firing> fails TooFewFirings | E {
  spec job = Job.of(cron, clocks, policy, calendar)

  claim never panics except [add_counts]

  // The holidays and business days below are the calendar's.
  claim every day: time.DayNumber {
    if calendar(time.Date.from_day_number(day)) returns kind {
      job.is_holiday(day) == (kind is :holiday(_))
        and job.is_business_day(day) == (kind is :business)
    }
  }

  // No due time vanishes, even in a gap. It fires as soon as the clocks show it or a later time.
  claim if succeeds {
    every due: Int {
      every instant: Int {
        if cron.is_due(due)
            and clocks.first_reaches(instant, due)
            and (policy is :keep or not job.is_holiday(clocks.day_at(instant)))
            and covers(result, after, instant, instant) {
          includes(result, instant)
        }
      }
    }
  }

  // Unless the policy moves firings, there are no others. So a repeated time doesn't fire again.
  claim if succeeds and policy is :keep | :skip {
    every firing in result {
      any due: Int {
        cron.is_due(due) and clocks.first_reaches(firing.at.seconds(), due)
      }
    }
  }

  // Nothing is moved onto a weekend: a firing is on a business day, or was due when it is.
  claim if succeeds {
    every firing in result {
      job.is_business_day(firing.local.date.day_number()) or any due: Int {
        cron.is_due(due) and clocks.first_reaches(firing.at.seconds(), due)
      }
    }
  }

  // The merge rule: no unshifted firing lies between a due time and the firing that stands for it.
  claim if succeeds {
    every firing in result {
      every due: Int {
        every other: Int {
          if firing.names(due) and job.stays(other) {
            not is_between(clocks.instant_of(other), clocks.instant_of(due), firing.at.seconds())
          }
        }
      }
    }
  }

  // No two firings name the same due time.
  claim if succeeds {
    every a in result {
      every b in result {
        every due: Int {
          if a.names(due) and b.names(due) { a.at == b.at }
        }
      }
    }
  }

  // A payment that's due on a holiday is made by its time on any later business day.
  claim if succeeds and policy is :next_business_day {
    every due: Int {
      every day: time.DayNumber {
        from = clocks.instant_of(due)
        deadline = clocks.instant_of(day * day_seconds + due.floor_mod(day_seconds))
        if cron.is_due(due)
            and job.is_holiday(clocks.day_at(from))
            and day > clocks.day_at(from)
            and job.is_business_day(day)
            and clocks.day_at(deadline) == day
            and covers(result, after, from, deadline) {
          any firing in result { from < firing.at.seconds() <= deadline }
        }
      }
    }
  }

  // One that moves back is made before the holiday, and not before its time on any business day.
  claim if succeeds and policy is :previous_business_day {
    every due: Int {
      every day: time.DayNumber {
        from = clocks.instant_of(due)
        soonest = clocks.instant_of(day * day_seconds + due.floor_mod(day_seconds))
        if cron.is_due(due)
            and job.is_holiday(clocks.day_at(from))
            and day < clocks.day_at(from)
            and job.is_business_day(day)
            and clocks.day_at(soonest) == day
            and covers(result, after, soonest, from) {
          any firing in result { soonest <= firing.at.seconds() < from }
        }
      }
    }
  }

  prove every due: Int {
    every day: time.DayNumber {
      stop = day * day_seconds + due.floor_mod(day_seconds)
      if job.moves(due) and job.is_stop(due, stop) {
        job.runs_within(clocks.instant_of(due), clocks.instant_of(stop))
      }
    }
  } by {
    move_ends(job, due, day * day_seconds + due.floor_mod(day_seconds))
  }

  proof runs_are_due(job)
  firings = holidaycron.next_firings(cron, clocks, after, count, policy, calendar)
  proof due_times_run(job, firings)
  firings
}

// Whether a call's firings reach over all the time between two instants.
spec fn covers(firings: [Firing], after: Moment, from: Int, to: Int) -> Bool {
  after.seconds() < from and any firing in firings { to <= firing.at.seconds() }
}

spec fn is_between(instant: Int, a: Int, b: Int) -> Bool { min(a, b) < instant < max(a, b) }

// As above, these two stand for any calendar that next_business_firings may be given.
pub fn next_business_with_any_calendar(
  cron: Expression,
  clocks: TimeZone,
  after: Moment,
  count: Size,
  roll: Roll,
  offset: Int,
  days: Map<time.Date, DayKind>,
) -> List<BusinessFiring> {
  // No job runs on a day that the calendar lists as closed.
  claim if succeeds {
    every firing in result { days.get(firing.local.date) is none | some(:business) }
  }

  next_business_without_harm(
    cron,
    clocks,
    after,
    count,
    roll,
    offset,
    date => days.get(date) else :business,
  )
}

pub fn next_business_with_failing_calendar(
  cron: Expression,
  clocks: TimeZone,
  after: Moment,
  count: Size,
  roll: Roll,
  offset: Int,
  days: Map<time.Date, DayKind>,
) -> List<BusinessFiring> {
  claim if succeeds {
    every firing in result { days.get(firing.local.date) is some(:business) }
  }

  next_business_without_harm(cron, clocks, after, count, roll, offset, date => {
    days.get(date) else fail UnknownDate { date }
  })
}

// States what must never happen to a job, without the rules in business_job.stet for where it
// lands.
fn next_business_without_harm<E>(
  cron: Expression,
  clocks: TimeZone,
  after: Moment,
  count: Size,
  roll: Roll,
  offset: Int,
  calendar: readonly fn(time.Date) -> DayKind fails E,
) -> List<BusinessFiring> fails OffsetOutOfRange | TooFewFirings | E {
  spec job = BusinessJob.of(cron, clocks, roll, calendar)

  claim never panics except [add_counts]

  // The business days below are the calendar's.
  claim every day: time.DayNumber {
    if calendar(time.Date.from_day_number(day)) returns kind {
      job.open.has(day) == (kind is :business)
    }
  }

  // No two firings name the same due time.
  claim if succeeds {
    every a in result {
      every b in result {
        every due: Int {
          if a.names(due) and b.names(due) { a.at == b.at }
        }
      }
    }
  }

  // A modified roll never leaves the month if a business day in it can take the firing.
  claim if succeeds and roll is :modified_following | :modified_preceding {
    every firing in result {
      every cause in firing.causes {
        every due: Int {
          every day: time.DayNumber {
            month = month_of(clocks.firing_day(due))
            if cause.names_wall(due)
                and month_of(day) == month
                and job.can_take(day, due.floor_mod(day_seconds)) {
              month_of(rolled_day(cause.shift, firing.day())) == month
            }
          }
        }
      }
    }
  }

  // A firing is only off the day that its offset leads to if a gap reaches that day's midnight.
  claim if succeeds {
    every firing in result {
      every cause in firing.causes {
        job.is_exact_unless_gap(rolled_day(cause.shift, firing.day()), offset, firing.day())
      }
    }
  }

  proof keeps_its_month(job, offset)
  proof business_job.counts_exactly(job, offset)
  firings = holidaycron.next_business_firings(cron, clocks, after, count, roll, offset, calendar)
  proof business_job.named_times_fire(job, offset, firings)
  firings
}

// Every due time fires, if there's a business day for it on each side, and one that's far enough
// from both of those for the offset.
pub proof fn no_due_time_is_lost(
  job: BusinessJob,
  offset: Int,
  due: Int,
  before: Int,
  later: Int,
  far: Int,
) {
  spec time = due.floor_mod(day_seconds)

  require job.cron.is_due(due), before <= job.clocks.firing_day(due) <= later
  require job.can_take(before, time), job.can_take(later, time)
  require job.open.has(far), job.takes_all(far)
  require job.open.overshoot(before, far, offset) >= 0, job.open.overshoot(later, far, offset) >= 0

  claim any from in before..later + 1 {
    any instant: Int { job.fires(due, from, offset, instant) }
  }

  roll_ends(job, due, before, later)
  prove every rolled: Int {
    from = job.clocks.firing_day(rolled)
    if job.rolls_to(due, rolled) and before <= from <= later {
      any instant: Int { job.fires(due, from, offset, instant) }
    }
  } by {
    offset_ends(job, due, rolled, offset, far)
  }
}
