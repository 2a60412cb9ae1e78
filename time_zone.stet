// A time zone's table of transitions, and the one rule that turns a wall time into an instant.
// Instants here are seconds since the start of 1970 in UTC.
import time
import zone
import ./wall { day_seconds }

// No zone.OffsetSeconds is further from 0 than this.
internal const max_offset = 611_999

// From the second in which `at` falls, the clocks are `offset_seconds` ahead of UTC.
pub data Transition { at: Moment, offset_seconds: zone.OffsetSeconds }

pub type TimeZone { initial_offset: zone.OffsetSeconds, transitions: List<Transition> }
  claim is_in_order(@transitions)

// The transition at this index isn't in a later second than the one before it.
pub data OutOfOrder { index: Size }

pub OutOfOrder is Shown {
  fn text(self) -> Text {
    "the transition at index {@index} isn't later than the one before it"
  }
}

// Makes a zone from its offset before the first transition, and its transitions from earliest to
// latest. The last offset applies forever, so list them as far ahead as the zone will be used.
pub fn TimeZone.new(
  initial_offset_seconds: zone.OffsetSeconds,
  take transitions: List<Transition>,
) -> TimeZone fails OutOfOrder {
  claim succeeds == is_in_order(old transitions)
  claim if succeeds {
    result.initial_offset == initial_offset_seconds and result.transitions == old transitions
  }

  for index in 1..transitions.size {
    if transitions[index].second() <= transitions[index - 1].second() { fail OutOfOrder { index } }
  }

  TimeZone { initial_offset: initial_offset_seconds, transitions }
}

pub fn TimeZone.utc() -> TimeZone { TimeZone { initial_offset: 0, transitions: [] } }

// Lists a zone's transitions up to the year 9999, such as those of `tzdata.load("Europe/Berlin")`.
// That takes a few milliseconds, so keep the result.
pub fn TimeZone.from_zone(source: zone.Zone) -> TimeZone {
  // A wall time in the year 0 may be at an instant before it.
  var at = Moment.from_ms(time.min_millis) - 1s * max_offset
  initial_offset = source.offset_at(at).seconds

  var transitions = List<Transition>()
  while source.next_change(at) is some(next) {
    decreases (1 << 59) - at.micros()  // No Moment is later than 2^59 microseconds.

    at = next
    transitions.push(Transition { at, offset_seconds: source.offset_at(at).seconds })
  }

  TimeZone.new(initial_offset, transitions) catch _ { panic("a Zone changed twice in a second") }
}

// An instant, and the wall time that the clocks show at it.
internal data Reading { instant: Int, wall: Int } where -max_offset <= wall - instant <= max_offset

// Returns the first instant at which the clocks show `wall` or a later time. For a time that
// repeats, that's its first occurrence. For one that's skipped, it's the first after the gap.
internal fn TimeZone.first_reaching(self, wall: Int) -> Reading {
  proved require wall.abs() <= 1 << 60
  claim never panics
  claim result.wall == @shown_at(result.instant)
  claim @first_reaches(result.instant, wall)
  claim result.instant == @instant_of(wall)

  // The clocks can't have reached `wall` before this, whatever their offset.
  var instant = wall - max_offset
  var passed = @count_passed(instant)
  loop {
    invariant @has_passed(passed, instant)
    invariant every earlier: Int {
      if earlier < instant { @shown_at(earlier) < wall }
    }

    decreases @transitions.size - passed

    offset = @offset_after(passed)
    reached = max(instant, wall - offset)
    if passed == @transitions.size or reached < @transitions[passed].second() {
      return Reading { instant: reached, wall: reached + offset }
    }

    instant = @transitions[passed].second()
    passed += 1
  }
}

// Returns the wall time that the clocks show at an instant.
internal fn TimeZone.wall_at(self, instant: Int) -> Int {
  proved require instant.abs() <= 1 << 60
  claim never panics
  claim result == @shown_at(instant)

  instant + @offset_after(@count_passed(instant))
}

fn TimeZone.count_passed(self, instant: Int) -> Size {
  claim @has_passed(result, instant)

  // Searches spend much of their time here, and comparing microseconds avoids the divisions.
  end = (i128(instant) + 1) * 1_000_000
  @transitions.partition_point(transition => transition.at.micros() < end)
}

fn TimeZone.offset_after(self, passed: Size) -> zone.OffsetSeconds {
  if passed == 0 { @initial_offset } else { @transitions[passed - 1].offset_seconds }
}

fn Transition.second(self) -> Int { @at.seconds() }

// What a table means: the clocks show UTC plus the offset of the latest transition so far.
internal spec fn TimeZone.shown_at(self, instant: Int) -> Int {
  claim instant - max_offset <= result <= instant + max_offset

  latest = @transitions.last_where(transition => transition.at.seconds() <= instant)
  instant + (latest?.offset_seconds else @initial_offset)
}

// Whether this is the first instant at which the clocks show `wall` or a later time.
internal spec fn TimeZone.first_reaches(self, instant: Int, wall: Int) -> Bool {
  @shown_at(instant) >= wall and every earlier: Int {
    if earlier < instant { @shown_at(earlier) < wall }
  }
}

// When a wall time fires: the first instant at which the clocks show it or a later time.
internal spec fn TimeZone.instant_of(self, wall: Int) -> Int {
  opaque

  claim wall - max_offset <= result <= wall + max_offset
  claim @shown_at(result) >= wall
  claim every earlier in wall - max_offset..result { @shown_at(earlier) < wall }

  @watch_for(wall, wall - max_offset)
}

// Watches the clocks tick from an instant, until they show `wall` or a later time.
spec fn TimeZone.watch_for(self, wall: Int, from: Int) -> Int {
  decreases wall + max_offset - from
  claim from <= result <= max(from, wall + max_offset)
  claim @shown_at(result) >= wall
  claim every earlier in from..result { @shown_at(earlier) < wall }

  if @shown_at(from) >= wall { from } else { @watch_for(wall, from + 1) }
}

// The local day on which a wall time fires. That's its own, unless a gap carries it over midnight.
internal spec fn TimeZone.firing_day(self, wall: Int) -> Int { @day_at(@instant_of(wall)) }

internal spec fn TimeZone.day_at(self, instant: Int) -> Int {
  @shown_at(instant).floor_div(day_seconds)
}

// Wall times fire in their own order, though several may fire at once.
internal proof fn firing_order(clocks: TimeZone, a: Int, b: Int) {
  claim if a <= b { clocks.instant_of(a) <= clocks.instant_of(b) }
  claim if clocks.instant_of(a) <= clocks.instant_of(b) {
    clocks.firing_day(a) <= clocks.firing_day(b)
  }
}

// Whether exactly `count` transitions have happened by an instant.
spec fn TimeZone.has_passed(self, count: Int, instant: Int) -> Bool {
  0 <= count <= @transitions.size
    and every i, transition in @transitions { (transition.at.seconds() <= instant) == (i < count) }
}

spec fn is_in_order(transitions: [Transition]) -> Bool {
  every j in 0..transitions.size {
    every i in 0..j { transitions[i].at.seconds() < transitions[j].at.seconds() }
  }
}
