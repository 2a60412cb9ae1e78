// The answers to a search by business days: fire times, and why each is when it is.
//
// They aren't Firings, since a new case or field in one of those would break its callers' patterns.
import time
import zone
import ./draft { Draft, DraftCause, add_cause, join_alike }
import ./dues { Dues, describe_dues }
import ./time_zone { TimeZone }
import ./wall

// One run of a job, at the instant `at`. The clocks then show `local`, and are `offset_seconds`
// ahead of UTC. Its causes account for every due time that it stands for, with one for each shift:
// first those that the roll left alone, and then those that it moved, each in order of `first_due`.
pub data BusinessFiring {
  at: Moment,
  local: zone.LocalTime,
  offset_seconds: Int,
  causes: List<BusinessCause>,
}

// Some times that the expression calls for, which were shifted to a firing in the same way. There
// are `count` of them, from `first_due` to `last_due`.
pub data BusinessCause {
  shift: Shift,
  first_due: zone.LocalTime,
  last_due: zone.LocalTime,
  count: Int,
}

// All that happened to a due time, in order. For one that fires on time, it's `Shift {}`.
pub data Shift {
  // What the roll did, if it was due on a closed day.
  move: Move? = none,
  // The business day that it was on after the roll, unless the offset is 0.
  counted_from: time.Date? = none,
  // A gap would have carried it over midnight on the day that the offset reached, so it went on.
  is_sent_further: Bool = false,
  // The clocks skip its time on the day that it reached, so it fires right after the gap.
  is_after_gap: Bool = false,
}

// If `is_merged`, it met a firing that the roll left alone, and became part of that one.
pub data Move { off: ClosedDay, turn: Turn? = none, is_merged: Bool = false }

pub type ClosedDay = weekend | holiday(Text)

// A modified roll went the other way, since it wouldn't have ended in the same month.
pub type Turn =
  | to_stay_in_month
  // It left the month all the same, since no day in it could take the firing.
  | out_of_month

// Prints the local time with its offset, as in 2027-03-28T03:00:00+02:00.
pub BusinessFiring is Shown {
  fn text(self) -> Text { wall.with_offset(@local, @offset_seconds) }
}

// Returns a line for each shift that led to this firing. An ordinary firing has none.
pub fn BusinessFiring.explain(self) -> List<Text> {
  @causes.filter(cause => cause.shift != Shift {}).map(cause => "{cause}")
}

pub BusinessCause is Shown {
  fn text(self) -> Text { "{describe_dues(@first_due, @last_due, @count)}: {@shift}" }
}

pub Shift is Shown {
  fn text(self) -> Text {
    var steps = List<Text>()
    if @move is some(move) {
      steps.push("moved off {move.off}")
      if move.turn is some(turn) { steps.push("{turn}") }
      if move.is_merged { steps.push("merged into the firing that it met") }
    }

    if @counted_from is some(date) { steps.push("counted from {date}") }
    if @is_sent_further { steps.push("sent further by a gap over midnight") }
    if @is_after_gap {
      steps.push("skipped by the clocks, so it fires right after the gap")
    }

    if steps.is_empty() { "on time" } else { steps.join(", ") }
  }
}

pub ClosedDay is Shown {
  fn text(self) -> Text {
    match self {
      :weekend => "the weekend"
      :holiday(name) => name
    }
  }
}

pub Turn is Shown {
  fn text(self) -> Text {
    match self {
      :to_stay_in_month => "turned round to stay in the month"
      :out_of_month => "turned round, though no day in the month could take it"
    }
  }
}

// A cause on its way to a firing, and the wall time that it's bound for. The clocks may skip that.
internal data Placed { target: Int, shift: Shift, dues: Dues }
  where target % wall.minute_seconds == 0

internal fn Placed.time_of_day(self) -> wall.TimeOfDay { @target.floor_mod(wall.day_seconds) }

// Makes a day's firings, in order of time. Whatever lands on the same instant fires once.
internal fn gather(
  clocks: TimeZone,
  take placed: List<Placed>,
  day: ProofOnly<time.DayNumber>,
) -> List<BusinessFiring> {
  proved require all_fire_on(placed, clocks, day)
  claim fit_day(result, clocks, day)
  claim every instant: Int {
    includes(result, instant) == have_instant(old placed, clocks, instant)
  }

  claim come_from(result, old placed, clocks)

  var drafts = List<Draft<Shift>>()
  for done, each in take placed {
    invariant draft.fit_day(drafts, clocks, day) and are_drafted_from(drafts, old placed, clocks)
    invariant every instant: Int {
      draft.includes(drafts, instant) == have_instant((old placed)[..done], clocks, instant)
    }

    reading = clocks.first_reaching(each.target)
    var shift = take each.shift
    shift.is_after_gap = reading.wall != each.target
    add_cause(edit drafts, reading, shift, each.dues)
  }

  finish(drafts, proof_only(clocks), day)
}

// Makes a day's firings from its drafts.
fn finish(
  take drafts: List<Draft<Shift>>,
  clocks: ProofOnly<TimeZone>,
  day: ProofOnly<time.DayNumber>,
) -> List<BusinessFiring> {
  proved require draft.fit_day(drafts, clocks, day)
  claim fit_day(result, clocks, day)
  claim every instant: Int {
    includes(result, instant) == draft.includes(old drafts, instant)
  }

  claim every firing in result {
    every cause in firing.causes {
      every due: Int {
        if cause.names_wall(due) {
          draft.has_cause_at(old drafts, firing.at.seconds(), cause.shift, due)
        }
      }
    }
  }

  var firings = List<BusinessFiring>()
  firings.reserve(drafts.size)
  for Draft { reading, causes } in take drafts {
    firings.push(BusinessFiring {
      at: Moment.from_seconds(reading.instant),
      local: wall.label(reading.wall),
      offset_seconds: reading.wall - reading.instant,
      causes: labeled(join_alike(causes, Shift.is_moved)),
    })
  }

  firings
}

fn Shift.is_moved(self) -> Bool { @move is not none }

// Makes the causes that a caller sees, whose due times are dates and times of day.
fn labeled(take drafted: List<DraftCause<Shift>>) -> List<BusinessCause> {
  claim result.size == old drafted.size
  claim every i, cause in result {
    before = (old drafted)[i]
    cause.shift == before.why
      and wall.is_label(cause.first_due, before.dues.first)
      and wall.is_label(cause.last_due, before.dues.last)
  }

  var causes = List<BusinessCause>()
  causes.reserve_exact(drafted.size)
  for DraftCause { why, dues } in take drafted {
    (first_due, last_due) = dues.labels()
    causes.push(BusinessCause { shift: why, first_due, last_due, count: dues.count })
  }

  causes
}

internal spec fn Placed.is_uncounted(self) -> Bool {
  @shift.counted_from is none and not @shift.is_sent_further
}

internal spec fn all_fire_on(placed: [Placed], clocks: TimeZone, day: Int) -> Bool {
  every each in placed { clocks.firing_day(each.target) == day }
}

internal spec fn have_instant(placed: [Placed], clocks: TimeZone, instant: Int) -> Bool {
  any each in placed { clocks.instant_of(each.target) == instant }
}

// Whether each due time that the firings name was placed there, and counted in the same way.
internal spec fn come_from(firings: [BusinessFiring], placed: [Placed], clocks: TimeZone) -> Bool {
  every firing in firings {
    every cause in firing.causes {
      brings(placed, clocks, wall.unlabel(cause.first_due), cause.shift, firing.at.seconds())
        and brings(placed, clocks, wall.unlabel(cause.last_due), cause.shift, firing.at.seconds())
    }
  }
}

spec fn are_drafted_from(drafts: [Draft<Shift>], placed: [Placed], clocks: TimeZone) -> Bool {
  every each in drafts {
    every cause in each.causes {
      brings(placed, clocks, cause.dues.first, cause.why, each.reading.instant)
        and brings(placed, clocks, cause.dues.last, cause.why, each.reading.instant)
    }
  }
}

spec fn brings(placed: [Placed], clocks: TimeZone, due: Int, shift: Shift, instant: Int) -> Bool {
  any each in placed {
    clocks.instant_of(each.target) == instant
      and each.dues.names(due)
      and each.shift.counted_from == shift.counted_from
      and each.shift.is_sent_further == shift.is_sent_further
  }
}

internal spec fn is_increasing(firings: [BusinessFiring]) -> Bool {
  every j in 0..firings.size {
    every i in 0..j { firings[i].at < firings[j].at }
  }
}

internal spec fn includes(firings: [BusinessFiring], instant: Int) -> Bool {
  any firing in firings { firing.at.seconds() == instant }
}

// Whether the label and the offset are what the clocks show, and they show it for the first time.
internal spec fn BusinessFiring.is_true_to(self, clocks: TimeZone) -> Bool {
  shown = clocks.shown_at(@at.seconds())
  @at.micros() == @at.seconds() * 1_000_000
    and wall.is_label(@local, shown)
    and @offset_seconds == shown - @at.seconds()
    and clocks.first_reaches(@at.seconds(), shown)
}

internal spec fn BusinessFiring.day(self) -> Int { @local.date.day_number() }

// Whether these could be the firings of a local day.
internal spec fn fit_day(firings: [BusinessFiring], clocks: TimeZone, day: Int) -> Bool {
  is_increasing(firings) and every firing in firings {
    firing.is_true_to(clocks) and firing.day() == day and not firing.causes.is_empty()
  }
}

// Whether a wall time is its first or last due time.
internal spec fn BusinessCause.names_wall(self, due: Int) -> Bool {
  due == wall.unlabel(@first_due) or due == wall.unlabel(@last_due)
}

internal spec fn BusinessFiring.names(self, due: Int) -> Bool {
  any cause in @causes { cause.names_wall(due) }
}
