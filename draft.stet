// How both calls collect a day's causes: one firing for each instant, with like causes joined and
// in order. The causes may be added in any order.
import ./dues { Dues, add_counts }
import ./time_zone { Reading, TimeZone }
import ./wall

// A firing whose causes are still being collected. They go through join_alike at the end.
internal data Draft<Why: Owned> { reading: Reading, causes: List<DraftCause<Why>> }

// Causes are alike if they have the same `why`: a Reason for a policy, or a Shift for a roll.
internal data DraftCause<Why: Owned> { why: Why, dues: Dues }

// Adds a cause to the draft at a reading, in a list that's in order of time. If there's no draft at
// that instant, it makes one. So whatever lands on the same instant fires once.
internal fn add_cause<Why: Equal + Owned>(
  edit drafts: List<Draft<Why>>,
  reading: Reading,
  take why: Why,
  dues: Dues,
) {
  claim never panics except [add_counts]
  claim if are_well_formed(old drafts) { are_well_formed(drafts) }
  claim every draft in drafts {
    draft.reading == reading or any before in old drafts { draft.reading == before.reading }
  }

  claim every instant: Int {
    includes(drafts, instant) == (instant == reading.instant or includes(old drafts, instant))
  }

  claim every draft in drafts {
    instant = draft.reading.instant
    every cause in draft.causes {
      every due: Int {
        if cause.dues.names(due) {
          has_cause_at(old drafts, instant, cause.why, due)
            or (instant == reading.instant and cause.why == old why and dues.names(due))
        }
      }
    }
  }

  index = drafts.partition_point(draft => draft.reading.instant < reading.instant)
  if index == drafts.size or drafts[index].reading.instant != reading.instant {
    drafts.insert(index, Draft { reading, causes: [DraftCause { why, dues }] })
    return
  }

  // A closure can bring a thousand like causes in a row, so joining those now saves time. Any
  // others are left to join_alike.
  edit causes = drafts[index].causes
  if edit causes.last() is some(last) and last.why == why {
    last.dues.join(dues)
  } else {
    causes.push(DraftCause { why, dues })
  }
}

// Makes one cause of those that are alike. The ones that weren't moved come first, and then the
// others, each in order of their first due time.
internal fn join_alike<Why: Key + Owned + Copy>(
  take causes: List<DraftCause<Why>>,
  is_moved: pure fn(Why) -> Bool,
) -> List<DraftCause<Why>> {
  claim result.is_empty() == (old causes).is_empty()
  claim every cause in result { are_joined_from(old causes, cause.why, cause.dues) }

  if causes.size == 1 { return causes }

  var by_why = Map<Why, Dues>()
  by_why.reserve(causes.size)
  for DraftCause { why, dues } in take causes {
    invariant every key, each in by_why { are_joined_from(old causes, key, each) }

    if edit by_why.get(why) is some(alike) { alike.join(dues) } else { by_why.put(why, dues) }
  }

  var joined = List<DraftCause<Why>>()
  joined.reserve(by_why.size)
  for why, dues in take by_why { joined.push(DraftCause { why, dues }) }
  joined.sorted_by(cause => (is_moved(cause.why), cause.dues.first))
}

// Whether one of the causes has this `why`, and gives a wall time as its first or last due time.
spec fn has_cause<Why: Equal + Owned>(causes: [DraftCause<Why>], why: Why, due: Int) -> Bool {
  any cause in causes { cause.why == why and cause.dues.names(due) }
}

// Whether the draft at an instant has such a cause.
internal spec fn has_cause_at<Why: Equal + Owned>(
  drafts: [Draft<Why>],
  instant: Int,
  why: Why,
  due: Int,
) -> Bool {
  any draft in drafts {
    draft.reading.instant == instant and has_cause(draft.causes, why, due)
  }
}

// Whether the first and last of some due times both come from causes that have this `why`.
internal spec fn are_joined_from<Why: Equal + Owned>(
  causes: [DraftCause<Why>],
  why: Why,
  dues: Dues,
) -> Bool {
  has_cause(causes, why, dues.first) and has_cause(causes, why, dues.last)
}

internal spec fn includes<Why: Owned>(drafts: [Draft<Why>], instant: Int) -> Bool {
  any draft in drafts { draft.reading.instant == instant }
}

// Whether they're in order of time, and each has a cause.
internal spec fn are_well_formed<Why: Owned>(drafts: [Draft<Why>]) -> Bool {
  (every draft in drafts { not draft.causes.is_empty() }) and every j in 0..drafts.size {
    every i in 0..j { drafts[i].reading.instant < drafts[j].reading.instant }
  }
}

// Whether these could be the drafts of a local day.
internal spec fn fit_day<Why: Owned>(drafts: [Draft<Why>], clocks: TimeZone, day: Int) -> Bool {
  are_well_formed(drafts) and every draft in drafts {
    reading = draft.reading
    reading.wall == clocks.shown_at(reading.instant)
      and clocks.first_reaches(reading.instant, reading.wall)
      and reading.wall.floor_div(wall.day_seconds) == day
  }
}
