// The package's answers: fire times, and why each is when it is.
import zone
import ./dues { Dues }
import ./time_zone { Reading, TimeZone }
import ./wall

// One run of a job, at the instant `at`. The clocks then show `local`, and are `offset_seconds`
// ahead of UTC. Its causes account for every due time that it stands for, with one for each reason:
// first those that no holiday shifted, and then those that one did, each in order of `first_due`.
pub data Firing { at: Moment, local: zone.LocalTime, offset_seconds: Int, causes: List<Cause> }

// Some times that the expression calls for, which led to a firing for the same reason. There are
// `count` of them, from `first_due` to `last_due`.
pub data Cause { reason: Reason, first_due: zone.LocalTime, last_due: zone.LocalTime, count: Int }

pub type Reason =
  | on_time
  // The clocks skipped the time, so it fires at the first instant after the gap.
  | after_gap
  // It fell on this holiday, and was moved to the same time on a business day.
  | moved(holiday: Text)
  // The same, but that day's clocks skip the time, so it fires at the first instant after the gap.
  | moved_after_gap(holiday: Text)
  // It fell on this holiday, and was merged into the first unshifted firing that its move met.
  | merged(holiday: Text)

// Prints the local time with its offset, as in 2027-03-28T03:00:00+02:00.
pub Firing is Shown {
  fn text(self) -> Text { with_offset(@local, @offset_seconds) }
}

internal fn with_offset(local: zone.LocalTime, offset_seconds: Int) -> Text {
  sign = if offset_seconds < 0 { "-" } else { "+" }
  size = offset_seconds.abs()
  seconds = if size % 60 == 0 { "" } else { ":{(size % 60).zero_pad(2)}" }
  "{local}{sign}{(size / 3600).zero_pad(2)}:{(size / 60 % 60).zero_pad(2)}{seconds}"
}

// Returns a line for each shift that led to this firing. An ordinary firing has none.
pub fn Firing.explain(self) -> List<Text> {
  @causes.filter(cause => cause.reason is not :on_time).map(cause => "{cause}")
}

pub Cause is Shown {
  fn text(self) -> Text {
    due = describe_dues(@first_due, @last_due, @count)
    match @reason {
      :on_time => "{due}: on time"
      :after_gap => "{due}: skipped by the clocks, so it fires right after the gap"
      :moved(holiday) => "{due}: moved off {holiday} to this business day"
      :moved_after_gap(holiday) => "{due}: moved off {holiday} to this business day, after its gap"
      :merged(holiday) => "{due}: moved off {holiday} and merged into this firing"
    }
  }
}

internal fn describe_dues(first: zone.LocalTime, last: zone.LocalTime, count: Int) -> Text {
  if count == 1 { "due {first}" } else { "due {count} times from {first} to {last}" }
}

internal fn Firing.reading(self) -> Reading {
  proved require @offset_seconds.abs() <= time_zone.max_offset

  Reading { instant: @at.seconds(), wall: @at.seconds() + @offset_seconds }
}

internal fn Cause.of(take reason: Reason, dues: Dues) -> Cause {
  Cause { reason, first_due: dues.first, last_due: dues.last, count: dues.count }
}

// Adds a cause to the firing at a reading, in a list that's in order of time. If there's no firing
// at that instant, it makes one. So whatever lands on the same instant fires once.
internal fn add_cause(edit firings: List<Firing>, reading: Reading, take cause: Cause) {
  proved require wall.first_day <= reading.wall.floor_div(wall.day_seconds) <= wall.last_day
  proved require have_causes(firings)
  claim never panics except [add_counts]
  claim have_causes(firings)
  claim if is_increasing(old firings) { is_increasing(firings) }
  claim every firing in firings {
    firing.is_at(reading) or any before in old firings { firing.has_time_of(before) }
  }

  claim every instant: Int {
    includes(firings, instant) == (instant == reading.instant or includes(old firings, instant))
  }

  claim every firing in firings {
    instant = firing.at.seconds()
    every due: Int {
      if firing.names(due) {
        cite(old firings, due, instant) or (instant == reading.instant and (old cause).names(due))
      }
    }
  }

  at = Moment.from_seconds(reading.instant)
  index = firings.partition_point(firing => firing.at < at)
  if index == firings.size or firings[index].at != at {
    offset_seconds = reading.wall - reading.instant
    local = wall.label(reading.wall)
    firings.insert(index, Firing { at, local, offset_seconds, causes: [cause] })
    return
  }

  edit causes = firings[index].causes
  if find_joinable(causes, cause.reason) is some(found) {
    edit joined = causes[found]
    if wall.is_earlier(cause.first_due, joined.first_due) { joined.first_due = cause.first_due }
    if wall.is_earlier(joined.last_due, cause.last_due) { joined.last_due = cause.last_due }
    joined.count = add_counts(joined.count, cause.count)
  } else {
    causes.push(cause)
  }
}

// Finds the cause that has this reason. A holiday's causes are added together, so it can only be
// among the last few. There are two of those if the holiday is moved into a gap.
fn find_joinable(causes: [Cause], reason: Reason) -> Size? {
  for index, cause in reverse causes {
    if cause.reason == reason { return index }
    if cause.reason.holiday() != reason.holiday() { break }
  }

  none
}

// Puts each firing's causes in the order that Firing gives.
internal fn sort_causes(edit firings: [Firing]) {
  claim firings.size == old firings.size
  claim every i, firing in firings {
    before = (old firings)[i]
    firing.has_time_of(before)
      and firing.causes.size == before.causes.size
      and every due: Int { firing.names(due) == before.names(due) }
  }

  for edit firing in firings {
    firing.causes.sort_by(cause => {
      (cause.reason.holiday() is not none, cause.first_due.date, cause.first_due.time)
    })
  }
}

fn Reason.holiday(self) -> Str? {
  match self {
    :on_time | :after_gap => none
    :moved(holiday) | :moved_after_gap(holiday) | :merged(holiday) => holiday
  }
}

// This is the one guard in next_firings that isn't proved, though next_business_firings has others.
// All of time has under 2^33 minutes to count.
internal fn add_counts(a: Int, b: Int) -> Int { a + b }

internal spec fn have_causes(firings: [Firing]) -> Bool {
  every firing in firings { not firing.causes.is_empty() }
}

internal spec fn is_increasing(firings: [Firing]) -> Bool {
  every j in 0..firings.size {
    every i in 0..j { firings[i].at < firings[j].at }
  }
}

// Whether one of the firings is at this instant.
internal spec fn includes(firings: [Firing], instant: Int) -> Bool {
  any firing in firings { firing.at.seconds() == instant }
}

// Whether a firing at this instant gives a wall time as the first or last due time of a cause.
internal spec fn cite(firings: [Firing], due: Int, instant: Int) -> Bool {
  any firing in firings { firing.at.seconds() == instant and firing.names(due) }
}

internal spec fn Firing.names(self, due: Int) -> Bool {
  any cause in @causes { cause.names(due) }
}

internal spec fn Cause.names(self, due: Int) -> Bool {
  wall.is_label(@first_due, due) or wall.is_label(@last_due, due)
}

spec fn Firing.is_at(self, reading: Reading) -> Bool {
  @at.micros() == reading.instant * 1_000_000
    and @offset_seconds == reading.wall - reading.instant
    and wall.is_label(@local, reading.wall)
}

spec fn Firing.has_time_of(self, other: Firing) -> Bool {
  @at == other.at and @local == other.local and @offset_seconds == other.offset_seconds
}

// Whether the label and the offset are what the clocks show, and they show it for the first time.
internal spec fn Firing.is_true_to(self, clocks: TimeZone) -> Bool {
  shown = clocks.shown_at(@at.seconds())
  @at.micros() == @at.seconds() * 1_000_000
    and wall.is_label(@local, shown)
    and @offset_seconds == shown - @at.seconds()
    and clocks.first_reaches(@at.seconds(), shown)
}

// Whether these could be the firings of a local day.
internal spec fn fit_day(firings: [Firing], clocks: TimeZone, day: Int) -> Bool {
  is_increasing(firings) and have_causes(firings) and every firing in firings {
    firing.is_true_to(clocks) and firing.local.date.day_number() == day
  }
}
