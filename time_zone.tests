import tzdata
import ./tests/helpers { moment, named }

fn seconds(text: Str) -> Int { moment("{text}:00Z").seconds() }

fn reading(utc: Str, wall: Str) -> Reading {
  Reading { instant: seconds(utc), wall: seconds(wall) }
}

test "a time that's skipped is reached at the end of the gap" {
  berlin = named("Europe/Berlin")
  wall = each("2027-03-28T02:00", "2027-03-28T02:30", "2027-03-28T03:00")
  expect berlin.first_reaching(seconds(wall)) == reading("2027-03-28T01:00", "2027-03-28T03:00")
}

test "a time that repeats is reached at its first occurrence" {
  berlin = named("Europe/Berlin")
  (utc, wall) = each(
    ("2027-10-31T00:00", "2027-10-31T02:00"),
    ("2027-10-31T00:59", "2027-10-31T02:59"),
    ("2027-10-31T02:00", "2027-10-31T03:00"),
    ("9999-10-31T00:30", "9999-10-31T02:30"),
  )

  expect berlin.first_reaching(seconds(wall)) == reading(utc, wall)
}

test "a whole day can be skipped" {
  expect named("Pacific/Apia").first_reaching(seconds("2011-12-30T09:00"))
    == reading("2011-12-30T10:00", "2011-12-31T00:00")
}

test "a zone's table has the zone's offsets" {
  name = each("America/New_York", "Australia/Lord_Howe", "Africa/Casablanca", "Asia/Kolkata", "UTC")
  source = tzdata.load(name) else panic("not a zone")
  clocks = TimeZone.from_zone(source)
  for instant in seconds("0000-01-01T00:00")..seconds("9999-12-31T23:59") by 100_000_007 {
    offset = source.offset_at(Moment.from_seconds(instant)).seconds
    expect clocks.wall_at(instant) == instant + offset
  }
}

test "a table that's out of order is refused" {
  second_ms = each(0, 5000, 5999)
  transitions =
    [5000, second_ms].map(ms => Transition { at: Moment.from_ms(ms), offset_seconds: 1 })
  expect TimeZone.new(0, transitions) fails OutOfOrder { index: 1 }
}

test "the clocks may be as far from UTC as an offset can be" {
  offset = each(-611_999, 611_999)
  expect TimeZone.new(offset, []).first_reaching(0) == Reading { instant: -offset, wall: 0 }
}
