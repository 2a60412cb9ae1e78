// The rules for when a job runs, as next_business_firings claims them. They follow one due time at
// a time, and none of this is ever run.

part proofs/business_job

import time
import ./business_firing { BusinessCause, BusinessFiring, Shift, includes }
import ./day_kind { DayKind }
import ./expression { Expression }
import ./roll { Roll }
import ./terms { OpenDay, Runs, kinds_in }
import ./time_zone { TimeZone }
import ./wall { day_seconds, first_day, last_day, month_of, precedes }

// The days that a calendar calls business days. `kinds` has its answer for every date, in order.
internal spec data BusinessDays { kinds: List<DayKind> }

internal spec fn BusinessDays.of<E>(
  calendar: readonly fn(time.Date) -> DayKind fails E,
) -> BusinessDays {
  BusinessDays { kinds: kinds_in(calendar) }
}

internal spec fn BusinessDays.has(self, day: Int) -> Bool {
  day <= last_day and @kinds.get(day - first_day) is some(:business)
}

// How many business days come before a day.
internal spec fn BusinessDays.rank(self, day: Int) -> Int {
  decreases max(day - first_day, 0)
  claim result >= 0

  if day <= first_day {
    0
  } else {
    @rank(day - 1) + if @has(day - 1) { 1 } else { 0 }
  }
}

internal proof fn ranks_rise(open: BusinessDays, a: Int, b: Int) {
  about open.rank(a), open.rank(b)

  decreases max(b - a, 0)

  claim if a <= b { open.rank(a) <= open.rank(b) }
  claim if a < b and open.has(a) { open.rank(a) < open.rank(b) }

  if a < b { ranks_rise(open, a, b - 1) }
}

// How many business days `to` is beyond the day that an offset leads to, in the offset's direction.
internal spec fn BusinessDays.overshoot(self, from: Int, to: Int, offset: Int) -> Int {
  beyond = @rank(to) - @rank(from) - offset
  if offset < 0 { -beyond } else { beyond }
}

// Whether a shift gives a date from which the offset leads to `day`, or short of it if it says that
// the firing was sent further.
internal spec fn BusinessDays.is_counted_rightly(
  self,
  shift: Shift,
  day: Int,
  offset: Int,
) -> Bool {
  date = shift.counted_from else return offset == 0 and not shift.is_sent_further
  overshoot = @overshoot(date.day_number(), day, offset)
  offset != 0
    and @has(date.day_number())
    and overshoot >= 0
    and shift.is_sent_further == (overshoot > 0)
}

// The rules below share Roll's columns with the code, so this says what they are.
claim every roll: Roll {
  roll.is_forward == (roll is :following | :modified_following)
    and roll.is_modified == (roll is :modified_following | :modified_preceding)
}

// All that a caller says about a job, apart from its offset.
internal spec data BusinessJob {
  cron: Expression,
  clocks: TimeZone,
  roll: Roll,
  open: BusinessDays,
}

internal spec fn BusinessJob.of<E>(
  cron: Expression,
  clocks: TimeZone,
  roll: Roll,
  calendar: readonly fn(time.Date) -> DayKind fails E,
) -> BusinessJob {
  BusinessJob { cron, clocks, roll, open: BusinessDays.of(calendar) }
}

internal spec fn BusinessJob.on(self, day: Int) -> OpenDay {
  OpenDay { cron: @cron, clocks: @clocks, day }
}

// Whether this is a business day on which a time of day would fire.
internal spec fn BusinessJob.can_take(self, day: Int, time: Int) -> Bool {
  @open.has(day) and @on(day).can_take(time)
}

// Whether no gap carries any of a day's times over midnight.
internal spec fn BusinessJob.takes_all(self, day: Int) -> Bool {
  every time: wall.TimeOfDay { @on(day).can_take(time) }
}

internal spec fn BusinessJob.stops(self, day: Int, time: Int) -> Bool {
  opaque
  @open.has(day) and @on(day).stops(time)
}

// Whether no day between these two stops the moves that have this time of day.
internal spec fn BusinessJob.is_clear(self, from: Int, to: Int, time: Int) -> Bool {
  every day in min(from, to) + 1..max(from, to) { not @stops(day, time) }
}

// Whether the roll is modified, and wouldn't end in the same month if it went its own way.
internal spec fn BusinessJob.turns(self, from: Int, time: Int) -> Bool {
  @roll.is_modified and every day in first_day..last_day + 1 {
    if precedes(from, day, @roll.is_forward) and month_of(day) == month_of(from) {
      not @stops(day, time)
    }
  }
}

// Whether a time of day is moved off the closed day `from` and stops on `day`, by turning or not.
internal spec fn BusinessJob.moves(self, from: Int, time: Int, day: Int, is_turned: Bool) -> Bool {
  opaque
  first_day <= from <= last_day
    and not @open.has(from)
    and @turns(from, time) == is_turned
    and precedes(from, day, @roll.is_forward != is_turned)
    and @is_clear(from, day, time)
    and @stops(day, time)
}

internal spec fn BusinessJob.gets_to(self, due: Int, day: Int, is_turned: Bool) -> Bool {
  @cron.is_due(due) and @moves(@clocks.firing_day(due), due.floor_mod(day_seconds), day, is_turned)
}

internal spec fn BusinessJob.is_moved_to(self, due: Int, target: Int, is_turned: Bool) -> Bool {
  day = @clocks.firing_day(target)
  @gets_to(due, day, is_turned)
    and @on(day).puts(due.floor_mod(day_seconds), @roll.is_forward != is_turned, target)
}

// Whether the roll leaves a due time at the wall time `target`.
internal spec fn BusinessJob.rolls_to(self, due: Int, target: Int) -> Bool {
  opaque
  (@cron.is_due(due) and @open.has(@clocks.firing_day(due)) and target == due)
    or @is_moved_to(due, target, false)
    or @is_moved_to(due, target, true)
}

// Whether an offset that isn't 0 takes a time of day from the business day `from` to `day`. That's
// the first business day that can take it, from the one that the offset leads to.
internal spec fn BusinessJob.counts_to(self, from: Int, time: Int, offset: Int, day: Int) -> Bool {
  opaque
  @open.has(from)
    and @is_far_enough(from, time, offset, day)
    and every other in first_day..last_day + 1 {
      if precedes(other, day, offset > 0) { not @is_far_enough(from, time, offset, other) }
    }
}

internal spec fn BusinessJob.is_far_enough(
  self,
  from: Int,
  time: Int,
  offset: Int,
  day: Int,
) -> Bool {
  @can_take(day, time) and @open.overshoot(from, day, offset) >= 0
}

// Whether `reached` is the business day that an offset leads to, or a gap reaches that day's
// midnight.
internal spec fn BusinessJob.is_exact_unless_gap(
  self,
  from: Int,
  offset: Int,
  reached: Int,
) -> Bool {
  opaque
  every day: time.DayNumber {
    if @open.has(day) and @open.rank(day) - @open.rank(from) == offset and @takes_all(day) {
      reached == day
    }
  }
}

// Whether what the roll left at the wall time `rolled` fires at an instant.
internal spec fn BusinessJob.lands_at(self, rolled: Int, offset: Int, instant: Int) -> Bool {
  if offset == 0 { return @clocks.instant_of(rolled) == instant }

  day = @clocks.day_at(instant)
  time = rolled.floor_mod(day_seconds)
  @counts_to(@clocks.firing_day(rolled), time, offset, day)
    and @clocks.instant_of(@on(day).wall_at(time)) == instant
}

// Whether the roll leaves a due time on the day `from`, and it then makes the job run at an
// instant.
internal spec fn BusinessJob.fires(self, due: Int, from: Int, offset: Int, instant: Int) -> Bool {
  opaque
  any rolled: Int {
    @rolls_to(due, rolled)
      and @clocks.firing_day(rolled) == from
      and @lands_at(rolled, offset, instant)
  }
}

internal spec fn BusinessJob.runs_at(self, offset: Int, instant: Int) -> Bool {
  opaque
  any due: Int {
    any from: Int { @fires(due, from, offset, instant) }
  }
}

// The day that a shift says the roll led to, for a firing on `day`.
internal spec fn rolled_day(shift: Shift, day: Int) -> Int {
  if shift.counted_from is some(date) { date.day_number() } else { day }
}

// Whether a cause's first and last due times really make the job run at an instant, as it says.
internal spec fn BusinessJob.is_explained(
  self,
  cause: BusinessCause,
  offset: Int,
  instant: Int,
) -> Bool {
  from = rolled_day(cause.shift, @clocks.day_at(instant))
  @fires(wall.unlabel(cause.first_due), from, offset, instant)
    and @fires(wall.unlabel(cause.last_due), from, offset, instant)
}

internal spec fn BusinessJob.explains(self, firings: [BusinessFiring], offset: Int) -> Bool {
  every firing in firings {
    not firing.causes.is_empty()
      and every cause in firing.causes { @is_explained(cause, offset, firing.at.seconds()) }
  }
}

// Whether the job runs at no other time from `after` to the last of these firings.
internal spec fn BusinessJob.has_no_other_runs(
  self,
  firings: [BusinessFiring],
  offset: Int,
  after: Moment,
) -> Bool {
  every firing in firings {
    every instant in after.seconds() + 1..firing.at.seconds() {
      if @runs_at(offset, instant) { includes(firings, instant) }
    }
  }
}

// Whether the job runs exactly this many times after an instant.
internal spec fn BusinessJob.has_runs_left(self, count: Int, offset: Int, after: Moment) -> Bool {
  any runs: Runs {
    runs.instants.size == count and @are_all_runs(runs, offset, after)
  }
}

// Whether these are the instants after a start at which the job runs, each listed once.
spec fn BusinessJob.are_all_runs(self, runs: Runs, offset: Int, after: Moment) -> Bool {
  is_each_once = every j in 0..runs.instants.size {
    every i in 0..j { runs.instants[i] < runs.instants[j] }
  }

  is_each_once
    and (every instant in runs.instants { instant > after.seconds() and @runs_at(offset, instant) })
    and every instant: Int {
      if instant > after.seconds() and @runs_at(offset, instant) { runs.instants.has(instant) }
    }
}
