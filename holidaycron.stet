// Computes the next fire times of a cron expression, around holidays and clock changes.

pub module

import time
import ./business_firing
import ./business_job { BusinessJob, no_runs_left, runs_are_counted }
import ./day_kind
import ./expression
import ./firing
import ./holidays
import ./job { Job, none_left }
import ./offset { Hops, Offset, firings_at_end_of, max_offset }
import ./roll
import ./time_zone
import ./timetable { Timetable }
import ./wall

pub type Expression = expression.Expression
pub type ExpressionError = expression.ExpressionError

pub type TimeZone = time_zone.TimeZone
pub type Transition = time_zone.Transition
pub type OutOfOrder = time_zone.OutOfOrder

pub type DayKind = day_kind.DayKind
pub type Policy = holidays.Policy

pub type Firing = firing.Firing
pub type Cause = firing.Cause
pub type Reason = firing.Reason

pub type Roll = roll.Roll

pub type BusinessFiring = business_firing.BusinessFiring
pub type BusinessCause = business_firing.BusinessCause
pub type Shift = business_firing.Shift
pub type Move = business_firing.Move
pub type ClosedDay = business_firing.ClosedDay
pub type Turn = business_firing.Turn

// The year 9999 ended after only this many of the firings that were asked for.
pub data TooFewFirings { found: Size }

pub TooFewFirings is Shown {
  fn text(self) -> Text {
    "the schedule has only {@found.with_noun("firing", "firings")} left before the year 10000"
  }
}

pub data OffsetOutOfRange { offset: Int }

pub OffsetOutOfRange is Shown {
  fn text(self) -> Text {
    "the offset is {@offset} business days, but has to be from -{max_offset} to {max_offset}"
  }
}

// A calendar with no holidays, whose weekend is Saturday and Sunday. Your own calendar can end with
// it, for the dates that aren't holidays.
pub fn monday_to_friday(date: time.Date) -> DayKind {
  if date.weekday() <= 5 { :business } else { :weekend }
}

// Returns the first `count` firings that are later than `after`. To go on from there, pass the last
// one's `at` as the next call's `after`. If you change the schedule between calls, a due time can
// be lost or run twice (see README.md).
//
// The calendar is asked about local dates, in no set order, and has to give the same answer each
// time that it's asked about one. If it fails, so does this call.
pub fn next_firings<E>(
  cron: Expression,
  clocks: TimeZone,
  after: Moment,
  count: Size,
  policy: Policy,
  calendar: readonly fn(time.Date) -> DayKind fails E,
) -> List<Firing> fails TooFewFirings | E {
  spec job = Job.of(cron, clocks, policy, calendar)

  claim terminates
  claim if succeeds { result.size == count and firing.is_increasing(result) }
  claim if succeeds {
    every each in result { each.at > after and each.is_true_to(clocks) }
  }

  claim if succeeds and policy is not :keep {
    every each in result {
      calendar(each.local.date) returns kind and kind is not :holiday(_)
    }
  }

  // They're the runs that job.stet describes, with none added and none left out.
  claim if succeeds { job.are_next_runs(result, after) and job.explains(result) }

  // It only gives up if the job has fewer runs left than were asked for, and it says how many.
  claim if fails TooFewFirings { found } { found < count and job.has_runs_left(found, after) }

  timetable = Timetable { expression: cron, clocks }
  var firings = List<Firing>()
  var day = max(wall.day_of(clocks.wall_at(after.seconds())), wall.first_day)
  while firings.size < count {
    // They stay in order because each day's firings show a later date than any before them.
    invariant firing.is_increasing(firings)
    invariant every each in firings {
      each.is_true_to(clocks) and each.local.date.day_number() < day
    }

    invariant job.are_next_runs(firings, after) and job.explains(firings)
    invariant if firings.size < count {
      every instant: Int {
        if job.runs_at(instant) and instant > after.seconds() and clocks.day_at(instant) < day {
          firing.includes(firings, instant)
        }
      }
    }

    if day > wall.last_day {
      proof none_left(job, firings, after)
      fail TooFewFirings { found: firings.size }
    }

    var todays = holidays.firings_on(timetable, day, policy, calendar)
    todays.retain(each => each.at > after)
    todays.truncate(count - firings.size)
    firings.append(todays)
    day += 1
  }

  firings
}

// Like next_firings, but the job only runs on business days. First the roll moves each time that's
// due on a holiday or a weekend. Then the offset moves every firing that many business days: later
// if it's positive, and earlier if it's negative. It has to be from -366 to 366.
pub fn next_business_firings<E>(
  cron: Expression,
  clocks: TimeZone,
  after: Moment,
  count: Size,
  roll: Roll,
  offset: Int,
  calendar: readonly fn(time.Date) -> DayKind fails E,
) -> List<BusinessFiring> fails OffsetOutOfRange | TooFewFirings | E {
  spec job = BusinessJob.of(cron, clocks, roll, calendar)
  spec open = job.open

  claim terminates
  claim if not -366 <= offset <= 366 { fails OffsetOutOfRange }
  claim if fails OffsetOutOfRange(_) { not -366 <= offset <= 366 }
  claim if succeeds {
    result.size == count and business_firing.is_increasing(result)
  }

  claim if succeeds {
    every each in result {
      each.at > after and each.is_true_to(clocks) and open.has(each.day())
    }
  }

  claim if succeeds {
    every each in result {
      every cause in each.causes { open.is_counted_rightly(cause.shift, each.day(), offset) }
    }
  }

  // They're the runs that business_job.stet describes, with none added and none left out.
  claim if succeeds {
    job.explains(result, offset) and job.has_no_other_runs(result, offset, after)
  }

  claim if fails TooFewFirings { found } {
    found < count and job.has_runs_left(found, offset, after)
  }

  business_days = Offset.of(offset) else fail OffsetOutOfRange { offset }
  if count == 0 { return [] }

  timetable = Timetable { expression: cron, clocks }
  start = max(wall.day_of(clocks.wall_at(after.seconds())), wall.first_day)
  proof runs_are_counted(job, offset)
  if start > wall.last_day {
    proof no_runs_left(job, [], offset, after)
    fail TooFewFirings { found: 0 }
  }

  var hops = Hops.starting(start, business_days, calendar)
  var firings = List<BusinessFiring>()
  while firings.size < count {
    invariant job.is_searched_to(hops.next_rank(open), firings, offset, after, count)
    decreases wall.last_day + 1 - hops.next_day

    hop = hops.next(calendar) else {
      proof no_runs_left(job, firings, offset, after)
      fail TooFewFirings { found: firings.size }
    }

    var todays = firings_at_end_of(timetable, hop, roll, calendar)
    todays.retain(each => each.at > after)
    todays.truncate(count - firings.size)
    firings.append(todays)
  }

  firings
}
