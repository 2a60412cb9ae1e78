// Terms that the claims of both calls use. None of this is ever run.
import time
import ./day_kind { DayKind }
import ./expression { Expression }
import ./time_zone { TimeZone }
import ./wall { day_seconds, first_day, last_day, precedes }

// The calendar's answer for every date, in order.
internal spec fn kinds_in<E>(calendar: readonly fn(time.Date) -> DayKind fails E) -> List<DayKind> {
  opaque

  claim result.size == last_day + 1 - first_day

  range_list(first_day, last_day + 1).map(day => answer(calendar, day))
}

// A call that asks about a date with no answer doesn't return, so any kind will do for that one.
internal spec fn answer<E>(
  calendar: readonly fn(time.Date) -> DayKind fails E,
  day: Int,
) -> DayKind {
  if first_day <= day <= last_day and calendar(time.Date.from_day_number(day)) returns kind {
    kind
  } else {
    :weekend
  }
}

// Some instants at which a job runs.
internal spec data Runs { instants: List<Int> }

// A day whose own firings stay where they are, as a move finds it.
internal spec data OpenDay { cron: Expression, clocks: TimeZone, day: Int }

// Whether a wall time is one of its unshifted firings.
internal spec fn OpenDay.has_own(self, due: Int) -> Bool {
  @cron.is_due(due) and @clocks.firing_day(due) == @day
}

internal spec fn OpenDay.wall_at(self, time: Int) -> Int { @day * day_seconds + time }

// Whether a time of day would fire on it.
internal spec fn OpenDay.can_take(self, time: Int) -> Bool {
  @clocks.firing_day(@wall_at(time)) == @day
}

// Whether a move with this time of day can't go past it.
internal spec fn OpenDay.stops(self, time: Int) -> Bool {
  @can_take(time) or any own: Int { @has_own(own) }
}

// Whether a move gets to its own time of day without reaching an unshifted firing.
internal spec fn OpenDay.is_free(self, time: Int, is_forward: Bool) -> Bool {
  @can_take(time) and every own: Int {
    if @has_own(own) {
      precedes(@clocks.instant_of(@wall_at(time)), @clocks.instant_of(own), is_forward)
    }
  }
}

// Whether this is the first of its due times that a move would meet.
internal spec fn OpenDay.is_met(self, own: Int, is_forward: Bool) -> Bool {
  @has_own(own) and every other: Int {
    if @has_own(other) { not precedes(other, own, is_forward) }
  }
}

// Whether a move that stops on this day ends at the wall time `target`.
internal spec fn OpenDay.puts(self, time: Int, is_forward: Bool, target: Int) -> Bool {
  opaque
  if @is_free(time, is_forward) { target == @wall_at(time) } else { @is_met(target, is_forward) }
}
