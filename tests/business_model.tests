// Compares next_business_firings with a slow model that's written from the rules' words. The model
// follows each due time by itself, in the worlds that world.tests draws.
import holidaycron { BusinessCause, BusinessFiring, ClosedDay, DayKind, Expression, Move, Roll }
import holidaycron { Shift, TooFewFirings, Turn, next_business_firings }
import random
import time
import ./helpers { UnknownDate }
import ./schedule { Parts }
import ./world { World, day_size, first_day, last_day, local, random_world }

// A world whose nine unusual days have `closed_before` and `closed_after` closed days beside them.
data Bank { world: World, closed_before: Int, closed_after: Int, roll: Roll, offset: Int }

fn random_bank(edit rng: random.Rng) -> Bank {
  var world = random_world(edit rng)

  // Some have two changes a day, so that one due time can meet several gaps.
  if rng.below(3) == 0 {
    world.changes = List.filled_by(28, i => {
      (world.start * day_size + i * day_size / 2, (rng.below(13) - 6) * 3600)
    })
  }

  Bank {
    world,
    closed_before: if rng.below(5) == 0 { rng.below(70) } else { 0 },
    closed_after: if rng.below(5) == 0 { rng.below(70) } else { 0 },
    roll: Roll.all[rng.below(4)],
    offset: match rng.below(200) {
      0 => rng.below(733) - 366
      1..=60 => 0
      else => rng.below(11) - 5
    },
  }
}

fn Bank.kind_of(self, day: Int) -> DayKind {
  distance = day - @world.start
  if -@closed_before <= distance < 0 or 9 <= distance < 9 + @closed_after {
    if day % 5 == 0 { :weekend } else { :holiday("a feast") }
  } else {
    @world.kind_of(day)
  }
}

// The days around all that's unusual, with a margin for each of some hops of the offset.
fn Bank.days_around(self, hops: Int) -> (Int, Int) {
  margin = hops * (@offset.abs() + 6)
  (@world.start - @closed_before - margin, @world.start + 14 + @closed_after + margin)
}

fn Bank.runs_on(self, wall: Int) -> Int { @world.day_at(@world.wait_for(wall)) }

fn is_in_time(day: Int) -> Bool { first_day <= day <= last_day }

fn is_same_month(a: Int, b: Int) -> Bool {
  is_in_time(a)
    and is_in_time(b)
    and time.Date.from_day_number(a).year_month() == time.Date.from_day_number(b).year_month()
}

fn Bank.next_business_day(self, from: Int, step: Int) -> Int {
  var day = from + step
  while @kind_of(day) != :business { day += step }
  day
}

// Returns the wall time with a time of day on the first business day from `from` that can take it.
fn Bank.first_to_take(self, from: Int, step: Int, time_of_day: Int) -> Int {
  var day = from
  while @runs_on(day * day_size + time_of_day) != day { day = @next_business_day(day, step) }
  day * day_size + time_of_day
}

// Returns the wall time at which a move ends, and whether that's an unshifted time that it met.
fn Bank.moved(self, due: Int, step: Int, unshifted: [Int]) -> (Int, Bool) {
  target = @first_to_take(@next_business_day(@runs_on(due), step), step, due.floor_mod(day_size))
  later = unshifted.partition_point(other => other < due)
  if unshifted.get(if step > 0 { later } else { later - 1 }) is some(met)
      and (@world.wait_for(target) - @world.wait_for(met)) * step >= 0 {
    return (met, true)
  }

  (target, false)
}

// Returns the wall time that the roll leaves a due time at, and how it got there.
fn Bank.rolled(self, due: Int, unshifted: [Int]) -> (Int, Move?) {
  day = @runs_on(due)
  off: ClosedDay = match @kind_of(day) {
    :business => return (due, none)
    :weekend => :weekend
    :holiday(name) => :holiday(name)
  }

  step = if @roll is :following | :modified_following { 1 } else { -1 }
  (end, is_merged) = @moved(due, step, unshifted)
  if @roll is :following | :preceding or is_same_month(day, @runs_on(end)) {
    return (end, Move { off, is_merged })
  }

  (other_end, is_merged_there) = @moved(due, -step, unshifted)
  turn: Turn = if is_same_month(day, @runs_on(other_end)) {
    :to_stay_in_month
  } else {
    :out_of_month
  }

  (other_end, Move { off, turn, is_merged: is_merged_there })
}

// What becomes of one due time.
data Fate { instant: Int, due: Int, shift: Shift }

fn Bank.fate_of(self, due: Int, unshifted: [Int]) -> Fate? {
  (rolled, move) = @rolled(due, unshifted)
  from = @runs_on(rolled)
  if not is_in_time(from) { return none }

  var target = rolled, shift = Shift { move }
  if @offset != 0 {
    var day = from
    for _ in 0..@offset.abs() { day = @next_business_day(day, @offset.sign()) }
    target = @first_to_take(day, @offset.sign(), rolled.floor_mod(day_size))
    shift.counted_from = time.Date.from_day_number(from)
    shift.is_sent_further = @runs_on(target) != day
  }

  if not is_in_time(@runs_on(target)) { return none }
  instant = @world.wait_for(target)
  shift.is_after_gap = @world.shown(instant) != target
  Fate { instant, due, shift }
}

// Lists the firings on the days within one hop of all that's unusual.
fn Bank.expected(self) -> List<BusinessFiring> {
  parts = Parts(@world.parts)
  (first_due, last_due) = @days_around(2)
  var dues = List<Int>()
  for day in max(first_due, first_day)..=min(last_due, last_day) {
    times = parts.times_on(time.Date.from_day_number(day))
    dues.extend(times.map(time_of_day => day * day_size + time_of_day))
  }

  dues.retain(due => is_in_time(@runs_on(due)))
  unshifted = dues.filter(due => @kind_of(@runs_on(due)) == :business)
  (first, last) = @days_around(1)
  fates = dues
    .filter_map(due => @fate_of(due, unshifted))
    .filter(fate => first <= @world.day_at(fate.instant) <= last)
    .sorted_by(fate => (fate.instant, fate.shift.move is not none, fate.due))

  fates.chunks_by(fate => fate.instant).map(together => {
    instant = together[0].instant
    BusinessFiring {
      at: Moment.from_seconds(instant),
      local: local(@world.shown(instant)),
      offset_seconds: @world.shown(instant) - instant,
      causes: together.group_by(fate => copy fate.shift).values().map(alike => BusinessCause {
        shift: alike[0].shift,
        first_due: local(alike[0].due),
        last_due: local(alike[alike.size - 1].due),
        count: alike.size,
      }),
    }
  })
}

fn Bank.actual(self, cron: Expression, after: Moment, count: Size) -> List<BusinessFiring> {
  next_business_firings(cron, @world.clocks(), after, count, @roll, @offset, date => {
    @kind_of(date.day_number())
  })
}

// Checks all the expected firings from a start, and that there are no more on their days.
fn Bank.check_from(self, cron: Expression, expected: [BusinessFiring], after: Moment) {
  rest = expected.filter(firing => firing.at > after)
  expect @actual(cron, after, rest.size) == rest
  expect @actual(cron, after, rest.size / 2) == rest.first_items(rest.size / 2)

  (_, last) = @days_around(1)
  if last >= last_day {
    expect @actual(cron, after, rest.size + 1) fails TooFewFirings { found: rest.size }
  } else {
    more = @actual(cron, after, rest.size + 1) catch TooFewFirings { found } {
      expect found == rest.size
      return
    }

    expect more[rest.size].local.date.day_number() > last
  }
}

fn check_bank(seed: Int, has_parts: Bool) -> List<BusinessFiring> {
  var rng = random.new(seed)
  var bank = random_bank(edit rng)
  if has_parts { bank.world.add_parts(edit rng) }
  cron = bank.world.expression(edit rng)
  expected = bank.expected()

  (first, _) = bank.days_around(1)
  bank.check_from(cron, expected, Moment.from_seconds(bank.world.wait_for(first * day_size) - 1))

  start = Moment.from_seconds(bank.world.start * day_size)
  bank.check_from(cron, expected, start - 20h + 15m * rng.below(4 * 260))
  if rng.choice(expected) is some(firing) {
    bank.check_from(cron, expected, firing.at - 1us * rng.below(2))
  }

  expected
}

test "next_business_firings agrees with the model, wherever it starts" (seed: Int) {
  _ = check_bank(seed, each(false, true))
}

// Checks some fixed worlds, and that they have every kind of move with every later step.
fn check_banks(count: Int, has_parts: Bool) {
  var pairs = Set<((Turn?, Bool)?, Text)>()
  for seed in 0..count {
    for firing in check_bank(seed, has_parts) {
      for BusinessCause { shift, .. } in firing.causes {
        move = shift.move.map(move => (move.turn, move.is_merged))
        pairs.add((move, if shift.counted_from is none { "not counted" } else { "counted" }))
        if shift.is_sent_further { pairs.add((move, "sent further")) }
        if shift.is_after_gap { pairs.add((move, "after a gap")) }
      }
    }
  }

  // A time stays, or else it goes straight or turns in one of two ways, and may be merged.
  expect pairs.size == (1 + 3 * 2) * 4
}

test "one part agrees with the model in fixed worlds, which have every kind of shift" {
  set_time_limit(120s)
  check_banks(6000, false)
}

test "several parts agree with the model in fixed worlds, which have every kind of shift" {
  set_time_limit(120s)
  check_banks(4000, true)
}

// Returns the day that's some business days from another. One whose gap reaches midnight isn't
// counted.
fn Bank.counted(self, from: Int, days: Int) -> Int {
  var day = from, left = days.abs()
  while left > 0 {
    day = @next_business_day(day, days.sign())
    if not @world.carries(day, day_size - 60) { left -= 1 }
  }

  day
}

// Checks some firings from a start, with a calendar that only knows the dates README.md asks for.
fn Bank.check_short_table(self, cron: Expression, firings: [BusinessFiring], after: Moment) {
  latest = firings.last() else return
  var first = @counted(@world.day_at(after.seconds()), -max(@offset, 0))
  var last = @counted(latest.local.date.day_number(), max(-@offset, 0))
  if @roll is not :preceding { first = @counted(first, -1) }
  if @roll is not :following { last = @counted(last, 1) }

  clocks = @world.clocks()
  actual = next_business_firings(cron, clocks, after, firings.size, @roll, @offset, date => {
    if not (first <= date.day_number() <= last) { fail UnknownDate { date } }
    @kind_of(date.day_number())
  })

  expect actual == firings
}

fn check_short_tables(seed: Int) {
  var rng = random.new(seed)
  var bank = random_bank(edit rng)
  if rng.below(2) == 0 { bank.world.add_parts(edit rng) }
  cron = bank.world.expression(edit rng)
  expected = bank.expected()

  after = Moment.from_seconds(bank.world.start * day_size) - 20h + 15m * rng.below(4 * 260)
  rest = expected.filter(firing => firing.at > after)
  bank.check_short_table(cron, rest.first_items(1 + rng.below(5)), after)
  for firing in rest.first_items(20) { bank.check_short_table(cron, [firing], firing.at - 1s) }
}

test "a calendar that knows the dates README.md asks for never makes a call fail" (seed: Int) {
  check_short_tables(seed)
}

test "a roll and an offset need only the dates README.md asks for, in fixed worlds" {
  set_time_limit(120s)
  for seed in 0..2000 { check_short_tables(seed) }
}
