// The rules for when a job runs, as next_business_firings claims them. They follow one due time at
// a time, and none of this is ever run.
import time
import ./business_firing { Shift }
import ./holidays { DayKind }
import ./job { kinds_in }
import ./wall { first_day }

// The days that a calendar calls business days. `kinds` has its answer for every date, in order.
internal spec data BusinessDays { kinds: List<DayKind> }

internal spec fn BusinessDays.of<E>(
  calendar: readonly fn(time.Date) -> DayKind fails E,
) -> BusinessDays {
  BusinessDays { kinds: kinds_in(calendar) }
}

internal spec fn BusinessDays.has(self, day: Int) -> Bool {
  day <= wall.last_day and @kinds.get(day - first_day) is some(:business)
}

// How many business days come before a day.
internal spec fn BusinessDays.rank(self, day: Int) -> Int {
  decreases max(day - first_day, 0)
  claim result >= 0

  if day <= first_day {
    0
  } else {
    @rank(day - 1) + if @has(day - 1) { 1 } else { 0 }
  }
}

internal proof fn ranks_rise(open: BusinessDays, a: Int, b: Int) {
  about open.rank(a), open.rank(b)

  decreases max(b - a, 0)

  claim if a <= b { open.rank(a) <= open.rank(b) }
  claim if a < b and open.has(a) { open.rank(a) < open.rank(b) }

  if a < b { ranks_rise(open, a, b - 1) }
}

// How many business days `to` is beyond the day that an offset leads to, in the offset's direction.
internal spec fn BusinessDays.overshoot(self, from: Int, to: Int, offset: Int) -> Int {
  beyond = @rank(to) - @rank(from) - offset
  if offset < 0 { -beyond } else { beyond }
}

// Whether a shift gives a date from which the offset leads to `day`, or short of it if it says that
// the firing was sent further.
internal spec fn BusinessDays.is_counted_rightly(
  self,
  shift: Shift,
  day: Int,
  offset: Int,
) -> Bool {
  date = shift.counted_from else return offset == 0 and not shift.is_sent_further
  overshoot = @overshoot(date.day_number(), day, offset)
  offset != 0
    and @has(date.day_number())
    and overshoot >= 0
    and shift.is_sent_further == (overshoot > 0)
}
