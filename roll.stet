// What each roll does with a time that's due on a closed day. room.stet says what that has in
// common with a policy, and how it differs.

part proofs/roll

import time
import ./business_firing { ClosedDay, Move, Placed, Shift }
import ./business_job { BusinessDays, BusinessJob }
import ./day_kind { DayKind, ask }
import ./displaced { Arrivals, Displaced, arrives }
import ./dues { Dues }
import ./room { Landing, Room, are_batches_of, open_day }
import ./timetable { Batch, Timetable, have_due }
import ./wall { month_of, precedes }

// Where a time that's due on a holiday or a weekend goes: to the next business day, or to the
// previous one. It keeps its time of day. If it would reach or pass a firing that isn't moved, it's
// merged into that one instead.
//
// A modified roll turns round and goes the other way if it wouldn't end in the same month.
pub table Roll       | is_forward: Bool | is_modified: Bool {
  following          | true             | false
  preceding          | false            | false
  modified_following | true             | true
  modified_preceding | false            | true
}

// The days on one side of `day`, as far as `reach`. Their business days stop any move whose time of
// day is before `until`.
data Barrier { day: time.DayNumber, is_onward: Bool, reach: time.DayNumber, until: Int }

// Returns all the due times that are on a business day once they've been rolled, in no set order.
internal fn rolled_to<E>(
  timetable: Timetable,
  day: time.DayNumber,
  roll: Roll,
  calendar: readonly fn(time.Date) -> DayKind fails E,
) -> List<Placed> fails E {
  spec job = BusinessJob.of(timetable.expression, timetable.clocks, roll, calendar)

  proved require job.open.has(day)
  claim if succeeds { are_rolled_rightly(result, job, day) }
  claim if succeeds {
    every due: Int {
      every target: Int {
        if job.rolls_to(due, target) and job.clocks.firing_day(target) == day {
          have_target(result, target)
        }
      }
    }
  }

  batches = timetable.batches_on(day)
  var placed = unshifted(batches)
  placed.append(moved_to(timetable, day, batches, roll, false, calendar))
  if roll.is_modified {
    placed.append(moved_to(timetable, day, batches, roll, true, calendar))
  }

  placed
}

fn unshifted(batches: [Batch]) -> List<Placed> {
  claim every each in result { is_unshifted(each) and have_due(batches, each.target) }
  claim every due: Int {
    if have_due(batches, due) { have_target(result, due) }
  }

  var placed = List<Placed>()
  for batch in batches {
    for time in batch.times {
      target = wall.on_day(batch.day, time)
      placed.push(Placed { target, shift: Shift {}, dues: Dues.just(target) })
    }
  }

  placed
}

// Returns the due times that are moved to a business day, given its own batches. They're those that
// go the roll's own way, or else those that turn round.
fn moved_to<E>(
  timetable: Timetable,
  day: time.DayNumber,
  batches: [Batch],
  roll: Roll,
  is_turned: Bool,
  calendar: readonly fn(time.Date) -> DayKind fails E,
) -> List<Placed> fails E {
  spec job = BusinessJob.of(timetable.expression, timetable.clocks, roll, calendar)

  proved require job.open.has(day) and are_batches_of(batches, job.on(day))
  proved require roll.is_modified or not is_turned
  claim if succeeds { are_rolled_rightly(result, job, day) }
  claim if succeeds {
    every due: Int {
      every target: Int {
        if job.is_moved_to(due, target, is_turned) and job.clocks.firing_day(target) == day {
          have_target(result, target)
        }
      }
    }
  }

  arrivals = arrivals_on(timetable, day, roll, is_turned, calendar)
  if arrivals.is_empty() { return [] }

  room = Room.on(timetable, day, batches, roll.is_forward != is_turned)
  var placed = List<Placed>()
  for arrival in arrivals {
    for Landing { target, is_merged, dues } in room.land(arrival) {
      shift = Shift { move: Move { ..arrival.why, is_merged } }
      placed.push(Placed { target, shift, dues })
    }
  }

  proof landings_are_right(job, room, arrivals, placed, is_turned)
  placed
}

// Returns the due times whose moves stop on a business day.
fn arrivals_on<E>(
  timetable: Timetable,
  day: time.DayNumber,
  roll: Roll,
  is_turned: Bool,
  calendar: readonly fn(time.Date) -> DayKind fails E,
) -> List<Displaced<Move>> fails E {
  spec job = BusinessJob.of(timetable.expression, timetable.clocks, roll, calendar)

  proved require job.open.has(day) and (roll.is_modified or not is_turned)
  claim if succeeds {
    every due: Int { arrives(result, due) == job.gets_to(due, day, is_turned) }
  }

  // The search goes against the moves.
  is_onward = roll.is_forward == is_turned
  month_edge = wall.edge_of_month(day, is_onward)
  furthest = if roll.is_modified and not is_turned {
    month_edge
  } else {
    wall.edge_of_time(is_onward)
  }

  // This day stops the times of day before `end`, unless the barrier has stopped them already.
  end = stops_until(timetable, day)
  var barrier = Barrier { day, is_onward, reach: day, until: 0 }

  var arrivals = Arrivals<Move>.new()
  for distance in 1..(furthest - day).abs() + 1 {
    spec next = away(day, distance, is_onward)

    invariant barrier.reach == away(next, -1, is_onward)
      or (is_turned and wall.is_month_edge(barrier.reach, next, is_onward))
    invariant every due: Int {
      arrivals.has(due)
        == (job.gets_to(due, day, is_turned)
          and precedes(job.clocks.firing_day(due), next, is_onward))
    }

    source = if is_onward { day + distance } else { day - distance }
    if barrier.until >= end {
      proof none_from_beyond(job, timetable, barrier, source, is_turned)
      break
    }

    // A time only turns round if no day in the rest of its month would stop it.
    if (barrier.reach - day).abs() < distance {
      reach = if is_turned { wall.edge_of_month(source, is_onward) } else { source }
      barrier.extend(timetable, reach, calendar)
    }

    off = closed_as(ask(calendar, source)) else continue
    var move = Move { off }
    if is_turned {
      move.turn = if barrier.reach == month_edge { :to_stay_in_month } else { :out_of_month }
    }

    proof moves_from(job, timetable, barrier, source, is_turned)
    arrivals.add(move, timetable.batches_on(source), barrier.until, end)
  }

  proof none_from_outside(job, day, furthest, is_turned)
  arrivals.line_up()
}

fn closed_as(take kind: DayKind) -> ClosedDay? {
  match take kind {
    :business => none
    :weekend => :weekend
    :holiday(name) => :holiday(name)
  }
}

// Returns the time of day before which a business day stops a move. That's nearly always the whole
// day, but one with no firing of its own lets through the times that a gap would carry off it.
fn stops_until(timetable: Timetable, day: time.DayNumber) -> Int {
  claim result <= wall.day_seconds
  claim every time: wall.TimeOfDay { (time < result) == open_day(timetable, day).stops(time) }

  carried_from = timetable.carried_from(day)
  if carried_from < wall.day_seconds and timetable.batches_on(day).is_empty() {
    carried_from
  } else {
    wall.day_seconds
  }
}

// Takes in the days as far as `reach`.
fn Barrier.extend<E>(
  edit self,
  timetable: Timetable,
  reach: time.DayNumber,
  calendar: readonly fn(time.Date) -> DayKind fails E,
) fails E {
  spec open = BusinessDays.of(calendar)

  proved require @is_true_to(timetable, open) and precedes(@reach, reach, @is_onward)
  claim @day == old @day and @is_onward == old @is_onward
  claim if succeeds { @reach == reach and @is_true_to(timetable, open) }

  // Once every time of day is stopped, the calendar needn't know the rest.
  while @reach != reach and @until < wall.day_seconds {
    invariant @is_true_to(timetable, open) and not precedes(reach, @reach, @is_onward)
    decreases (reach - @reach).abs()

    @reach += if @is_onward { 1 } else { -1 }
    if ask(calendar, @reach) is :business { @until = max(@until, stops_until(timetable, @reach)) }
  }

  @reach = reach
}

// Whether the roll leaves each one's first and last due times at its target, which is on `day`.
internal spec fn are_rolled_rightly(placed: [Placed], job: BusinessJob, day: Int) -> Bool {
  every each in placed {
    each.is_uncounted()
      and job.clocks.firing_day(each.target) == day
      and job.rolls_to(each.dues.first, each.target)
      and job.rolls_to(each.dues.last, each.target)
  }
}

internal spec fn have_target(placed: [Placed], target: Int) -> Bool {
  any each in placed { each.target == target }
}
