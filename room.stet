// Where displaced times go, once they've got to a day that stops them.
//
// A policy and a roll move times in the same way. Each day searches the days around it for what
// arrives on it, so the answer doesn't depend on where a call began. The arrivals are collected by
// displaced.stet, and moved or merged here. Only the searches differ, by these rules:
// - A policy (holidays.stet) empties holidays. A roll (roll.stet) empties weekends too.
// - So under a policy, a weekend's own firings stop a move, which is merged into them.
// - A modified roll may turn round, so it searches both ways. A policy only searches one.
// - A policy's search ends once the job's own times of day are all stopped, and a roll's once every
//   time of day is. That decides which dates the calendar has to know.
import time
import ./displaced { Displaced, arrives }
import ./dues { Dues }
import ./terms { OpenDay }
import ./timetable { Batch, Timetable, are_in_order, have_due, times_between }
import ./wall

// What a move finds on a day. It keeps its time of day if that's at least `free_from` and less than
// `free_until`. Otherwise it's merged into the due time `met`, if there is one.
internal data Room { day: time.DayNumber, free_from: Int, free_until: Int, met: Int? }

// Some due times that end up at the wall time `target`. The clocks may skip that.
internal data Landing { target: Int, is_merged: Bool, dues: Dues }

// Works out the room that a day's own batches leave. A weekend has no free times.
internal fn Room.on(
  timetable: Timetable,
  day: time.DayNumber,
  batches: [Batch],
  is_forward: Bool,
  is_weekend: Bool = false,
) -> Room {
  spec open = open_day(timetable, day)

  proved require are_batches_of(batches, open)
  claim result.is_of(open, is_forward, is_weekend)

  met = (if is_forward { batches.first() } else { batches.last() }).map(batch => {
    wall.on_day(batch.day, batch.times[if is_forward { 0 } else { batch.times.size - 1 }])
  })

  if is_weekend { return Room { day, free_from: 0, free_until: 0, met } }

  reading = met.map(due => timetable.clocks.first_reaching(due))
  (free_from, free_until) = timetable.free_times(day, reading, is_forward)
  Room { day, free_from, free_until, met }
}

// Moves or merges due times that have arrived. Those that can do neither are left for a day further
// on.
internal fn Room.land<Why: Owned>(self, arrival: Displaced<Why>) -> List<Landing> {
  proved require @free_from <= max(@free_until, 0)
  claim every landing in result {
    every due in [landing.dues.first, landing.dues.last] {
      arrival.has(due) and @puts(due.floor_mod(wall.day_seconds), landing.target)
    }
  }

  claim every target: Int {
    (any landing in result { landing.target == target })
      == any time in arrival.times { @puts(time, target) }
  }

  var landings = times_between(arrival.times, @free_from, @free_until).map(time => {
    Landing { target: wall.on_day(@day, time), is_merged: false, dues: arrival.dues([time]) }
  })

  target = @met else return landings
  earlier = times_between(arrival.times, 0, @free_from)
  later = times_between(arrival.times, @free_until, wall.day_seconds)
  for merging in [earlier, later] {
    if merging.is_empty() { continue }
    landings.push(Landing { target, is_merged: true, dues: arrival.dues(merging) })
  }

  landings
}

internal spec fn open_day(timetable: Timetable, day: Int) -> OpenDay {
  OpenDay { cron: timetable.expression, clocks: timetable.clocks, day }
}

internal spec fn are_batches_of(batches: [Batch], open: OpenDay) -> Bool {
  are_in_order(batches)
    and (every batch in batches { wall.are_sorted(batch.times) and not batch.times.is_empty() })
    and every due: Int { have_due(batches, due) == open.has_own(due) }
}

internal spec fn Room.is_of(self, open: OpenDay, is_forward: Bool, is_weekend: Bool) -> Bool {
  @day == open.day
    and @free_from <= max(@free_until, 0)
    and (every time: wall.TimeOfDay {
      (@free_from <= time < @free_until) == (not is_weekend and open.is_free(time, is_forward))
    })
    and if @met is some(met) {
      open.is_met(met, is_forward)
    } else {
      every own: Int { not open.has_own(own) }
    }
}

// Whether a move with this time of day ends at the wall time `target`.
internal spec fn Room.puts(self, time: Int, target: Int) -> Bool {
  if @free_from <= time < @free_until {
    target == @day * wall.day_seconds + time
  } else {
    @met is some(met) and target == met
  }
}

// Whether a due time is one of the arrivals, and ends at `target`.
internal spec fn Room.brings<Why: Owned>(
  self,
  arrivals: [Displaced<Why>],
  due: Int,
  target: Int,
) -> Bool {
  arrives(arrivals, due) and @puts(due.floor_mod(wall.day_seconds), target)
}

// Whether any of the arrivals ends at `target`.
internal spec fn Room.fills<Why: Owned>(self, arrivals: [Displaced<Why>], target: Int) -> Bool {
  any arrival in arrivals {
    any time in arrival.times { @puts(time, target) }
  }
}
