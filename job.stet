// The rules for when a job runs, as next_firings claims them. They follow one due time at a time,
// as SPEC.md and NOTES.md do, and none of this is ever run.

part proofs/job

import time
import ./day_kind { DayKind }
import ./expression { Expression }
import ./firing { Firing, includes, is_increasing }
import ./holidays { Policy }
import ./terms { Runs, kinds_in }
import ./time_zone { TimeZone }
import ./wall { day_seconds, first_day, last_day }

// All that a caller says about a job. `kinds` has the calendar's answer for every date, in order.
internal spec data Job { cron: Expression, clocks: TimeZone, policy: Policy, kinds: List<DayKind> }

internal spec fn Job.of<E>(
  cron: Expression,
  clocks: TimeZone,
  policy: Policy,
  calendar: readonly fn(time.Date) -> DayKind fails E,
) -> Job {
  Job { cron, clocks, policy, kinds: kinds_in(calendar) }
}

internal spec fn Job.is_holiday(self, day: Int) -> Bool {
  @kinds.get(day - first_day) is some(:holiday(_))
}

internal spec fn Job.is_business_day(self, day: Int) -> Bool {
  @kinds.get(day - first_day) is some(:business)
}

// Whether a wall time is due, and the policy leaves it where it is.
internal spec fn Job.stays(self, due: Int) -> Bool {
  day = @clocks.firing_day(due)
  @cron.is_due(due) and day <= last_day and (@policy is :keep or not @is_holiday(day))
}

// Whether a wall time is due on a holiday, and the policy moves it.
internal spec fn Job.moves(self, due: Int) -> Bool {
  @cron.is_due(due)
    and @is_holiday(@clocks.firing_day(due))
    and @policy is :previous_business_day | :next_business_day
}

// Whether a move would get to `a` before `b`. They're both days, or both instants.
internal spec fn Job.precedes(self, a: Int, b: Int) -> Bool {
  if @policy is :previous_business_day { a > b } else { a < b }
}

// Whether this is a business day on which a time of day would fire.
internal spec fn Job.can_take(self, day: Int, time: Int) -> Bool {
  @is_business_day(day) and @clocks.firing_day(day * day_seconds + time) == day
}

// Whether a move from `due` can't go past the wall time `stop`. That's so of a firing that stays,
// and of its own time of day on a business day.
internal spec fn Job.is_stop(self, due: Int, stop: Int) -> Bool {
  time = due.floor_mod(day_seconds)
  @precedes(@clocks.firing_day(due), @clocks.firing_day(stop))
    and (@stays(stop)
      or (stop.floor_mod(day_seconds) == time and @can_take(stop.floor_div(day_seconds), time)))
}

// Whether a due time is moved to `stop`, since that's the first that it gets to.
internal spec fn Job.moves_to(self, due: Int, stop: Int) -> Bool {
  @moves(due) and @is_stop(due, stop) and every other: Int {
    if @is_stop(due, other) {
      not @precedes(@clocks.instant_of(other), @clocks.instant_of(stop))
    }
  }
}

// Whether a due time makes the job run at an instant.
internal spec fn Job.fires(self, due: Int, instant: Int) -> Bool {
  opaque
  (@stays(due) and @clocks.instant_of(due) == instant)
    or any stop: Int { @moves_to(due, stop) and @clocks.instant_of(stop) == instant }
}

internal spec fn Job.runs_at(self, instant: Int) -> Bool {
  opaque
  any due: Int { @fires(due, instant) }
}

// Whether the job runs at each of these firings, and at no other time from `after` to the last.
internal spec fn Job.are_next_runs(self, firings: [Firing], after: Moment) -> Bool {
  (every firing in firings { @runs_at(firing.at.seconds()) }) and every firing in firings {
    every instant in after.seconds() + 1..firing.at.seconds() {
      if @runs_at(instant) { includes(firings, instant) }
    }
  }
}

// Whether each due time that a firing gives as a cause really does make the job run then.
internal spec fn Job.explains(self, firings: [Firing]) -> Bool {
  every firing in firings {
    every due: Int {
      if firing.names(due) { @fires(due, firing.at.seconds()) }
    }
  }
}

// Whether the job runs exactly this many times after an instant.
internal spec fn Job.has_runs_left(self, count: Int, after: Moment) -> Bool {
  any runs: Runs { runs.instants.size == count and @are_all_runs(runs, after) }
}

// Whether these are the instants after a start at which the job runs, each listed once.
spec fn Job.are_all_runs(self, runs: Runs, after: Moment) -> Bool {
  is_each_once = every j in 0..runs.instants.size {
    every i in 0..j { runs.instants[i] < runs.instants[j] }
  }

  is_each_once
    and (every instant in runs.instants { instant > after.seconds() and @runs_at(instant) })
    and every instant: Int {
      if instant > after.seconds() and @runs_at(instant) { runs.instants.has(instant) }
    }
}
