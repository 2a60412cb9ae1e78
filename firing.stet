// The package's answers: fire times, and why each is when it is.
import time
import zone
import ./draft { Draft, DraftCause, join_alike }
import ./dues { add_counts, describe_dues }
import ./time_zone { TimeZone }
import ./wall

// One run of a job, at the instant `at`. The clocks then show `local`, and are `offset_seconds`
// ahead of UTC. Its causes account for every due time that it stands for, with one for each reason:
// first those that no holiday shifted, and then those that one did, each in order of `first_due`.
pub data Firing { at: Moment, local: zone.LocalTime, offset_seconds: Int, causes: List<Cause> }

// Some times that the expression calls for, which led to a firing for the same reason. There are
// `count` of them, from `first_due` to `last_due`.
pub data Cause { reason: Reason, first_due: zone.LocalTime, last_due: zone.LocalTime, count: Int }

pub type Reason =
  | on_time
  // The clocks skipped the time, so it fires at the first instant after the gap.
  | after_gap
  // It fell on this holiday, and was moved to the same time on a business day.
  | moved(holiday: Text)
  // The same, but that day's clocks skip the time, so it fires at the first instant after the gap.
  | moved_after_gap(holiday: Text)
  // It fell on this holiday, and was merged into the first unshifted firing that its move met.
  | merged(holiday: Text)

// Prints the local time with its offset, as in 2027-03-28T03:00:00+02:00.
pub Firing is Shown {
  fn text(self) -> Text { wall.with_offset(@local, @offset_seconds) }
}

// Returns a line for each shift that led to this firing. An ordinary firing has none.
pub fn Firing.explain(self) -> List<Text> {
  @causes.filter(cause => cause.reason is not :on_time).map(cause => "{cause}")
}

pub Cause is Shown {
  fn text(self) -> Text {
    due = describe_dues(@first_due, @last_due, @count)
    match @reason {
      :on_time => "{due}: on time"
      :after_gap => "{due}: skipped by the clocks, so it fires right after the gap"
      :moved(holiday) => "{due}: moved off {holiday} to this business day"
      :moved_after_gap(holiday) => "{due}: moved off {holiday} to this business day, after its gap"
      :merged(holiday) => "{due}: moved off {holiday} and merged into this firing"
    }
  }
}

// Makes a day's firings from its drafts.
internal fn finish(
  take drafts: List<Draft<Reason>>,
  clocks: ProofOnly<TimeZone>,
  day: ProofOnly<time.DayNumber>,
) -> List<Firing> {
  proved require draft.fit_day(drafts, clocks, day)
  claim never panics except [add_counts]
  claim fit_day(result, clocks, day)
  claim every instant: Int {
    includes(result, instant) == draft.includes(old drafts, instant)
  }

  claim every firing in result {
    every cause in firing.causes {
      every due: Int {
        if cause.names(due) {
          draft.has_cause_at(old drafts, firing.at.seconds(), cause.reason, due)
        }
      }
    }
  }

  var firings = List<Firing>()
  firings.reserve(drafts.size)
  for Draft { reading, causes } in take drafts {
    firings.push(Firing {
      at: Moment.from_seconds(reading.instant),
      local: wall.label(reading.wall),
      offset_seconds: reading.wall - reading.instant,
      causes: labeled(join_alike(causes, Reason.is_moved)),
    })
  }

  firings
}

fn Reason.is_moved(self) -> Bool { self is not :on_time | :after_gap }

// Makes the causes that a caller sees, whose due times are dates and times of day.
fn labeled(take drafted: List<DraftCause<Reason>>) -> List<Cause> {
  claim result.size == old drafted.size
  claim every i, cause in result {
    before = (old drafted)[i]
    cause.reason == before.why
      and wall.is_label(cause.first_due, before.dues.first)
      and wall.is_label(cause.last_due, before.dues.last)
  }

  var causes = List<Cause>()
  causes.reserve_exact(drafted.size)
  for DraftCause { why, dues } in take drafted {
    (first_due, last_due) = dues.labels()
    causes.push(Cause { reason: why, first_due, last_due, count: dues.count })
  }

  causes
}

internal spec fn have_causes(firings: [Firing]) -> Bool {
  every firing in firings { not firing.causes.is_empty() }
}

internal spec fn is_increasing(firings: [Firing]) -> Bool {
  every j in 0..firings.size {
    every i in 0..j { firings[i].at < firings[j].at }
  }
}

// Whether one of the firings is at this instant.
internal spec fn includes(firings: [Firing], instant: Int) -> Bool {
  any firing in firings { firing.at.seconds() == instant }
}

internal spec fn Firing.names(self, due: Int) -> Bool {
  any cause in @causes { cause.names(due) }
}

internal spec fn Cause.names(self, due: Int) -> Bool {
  wall.is_label(@first_due, due) or wall.is_label(@last_due, due)
}

// Whether the label and the offset are what the clocks show, and they show it for the first time.
internal spec fn Firing.is_true_to(self, clocks: TimeZone) -> Bool {
  shown = clocks.shown_at(@at.seconds())
  @at.micros() == @at.seconds() * 1_000_000
    and wall.is_label(@local, shown)
    and @offset_seconds == shown - @at.seconds()
    and clocks.first_reaches(@at.seconds(), shown)
}

// Whether these could be the firings of a local day.
internal spec fn fit_day(firings: [Firing], clocks: TimeZone, day: Int) -> Bool {
  is_increasing(firings) and have_causes(firings) and every firing in firings {
    firing.is_true_to(clocks) and firing.local.date.day_number() == day
  }
}
