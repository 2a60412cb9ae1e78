// The rules for when a job runs, as next_firings claims them. They follow one due time at a time,
// as SPEC.md and NOTES.md do, and none of this is ever run.
import time
import ./expression { Expression }
import ./firing { Firing, includes }
import ./holidays { DayKind, Policy }
import ./time_zone { TimeZone }
import ./wall { day_seconds, first_day, last_day }

// All that a caller says about a job. `kinds` has the calendar's answer for every date, in order.
internal spec data Job { cron: Expression, clocks: TimeZone, policy: Policy, kinds: List<DayKind> }

internal spec fn Job.of<E>(
  cron: Expression,
  clocks: TimeZone,
  policy: Policy,
  calendar: readonly fn(time.Date) -> DayKind fails E,
) -> Job {
  Job { cron, clocks, policy, kinds: kinds_in(calendar) }
}

internal spec fn kinds_in<E>(calendar: readonly fn(time.Date) -> DayKind fails E) -> List<DayKind> {
  opaque

  claim result.size == last_day + 1 - first_day

  range_list(first_day, last_day + 1).map(day => answer(calendar, day))
}

// A call that asks about a date with no answer doesn't return, so any kind will do for that one.
internal spec fn answer<E>(
  calendar: readonly fn(time.Date) -> DayKind fails E,
  day: Int,
) -> DayKind {
  if first_day <= day <= last_day and calendar(time.Date.from_day_number(day)) returns kind {
    kind
  } else {
    :weekend
  }
}

internal spec fn Job.is_holiday(self, day: Int) -> Bool {
  @kinds.get(day - first_day) is some(:holiday(_))
}

internal spec fn Job.is_business_day(self, day: Int) -> Bool {
  @kinds.get(day - first_day) is some(:business)
}

// Whether a wall time is due, and the policy leaves it where it is.
internal spec fn Job.stays(self, due: Int) -> Bool {
  day = @clocks.firing_day(due)
  @cron.is_due(due) and day <= last_day and (@policy is :keep or not @is_holiday(day))
}

// Whether the job runs at an instant.
internal spec fn Job.runs_at(self, instant: Int) -> Bool {
  any due: Int { @stays(due) and @clocks.instant_of(due) == instant }
}

// Whether the job runs at each of these firings, and at no other time from `after` to the last.
internal spec fn Job.are_next_runs(self, firings: [Firing], after: Moment) -> Bool {
  (every firing in firings { @runs_at(firing.at.seconds()) }) and every firing in firings {
    every instant in after.seconds() + 1..firing.at.seconds() {
      if @runs_at(instant) { includes(firings, instant) }
    }
  }
}
