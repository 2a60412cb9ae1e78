import ./tests/helpers { moment, named }

// Returns the first and last minutes that a move can keep on a date, if the first of that date's
// own firings that it would meet is due at `met`.
fn free_minutes(zone_name: Str, date: Str, met: Str?, is_forward: Bool) -> Text {
  expression = Expression.parse("@daily")
  clocks = named(zone_name)
  day = (time.Date.parse(date) else panic("not a date")).day_number()
  reading = met.map(due => { clocks.first_reaching(moment("{date}T{due}:00Z").seconds()) })

  (from, until) = Timetable { expression, clocks }.free_times(day, reading, is_forward)
  first = from.round_up(60)
  if first >= until { return "none" }
  "{wall.label(first).time} to {wall.label(until - 60).time}"
}

test "a move keeps its time of day if it gets there before the day's own firing" {
  expect free_minutes("UTC", "2027-03-30", "09:00", true) == "00:00:00 to 08:59:00"
  expect free_minutes("UTC", "2027-03-30", "09:00", false) == "09:01:00 to 23:59:00"
  expect free_minutes("UTC", "2027-03-30", "00:00", true) == "none"
  expect free_minutes("UTC", "2027-03-30", "23:59", false) == "none"
  expect free_minutes("UTC", "2027-03-30", none, each(true, false)) == "00:00:00 to 23:59:00"
}

test "all the times in a gap reach a firing at its end" {
  met = each("02:00", "02:30", "03:00")
  expect free_minutes("Europe/Berlin", "2027-03-28", met, true) == "00:00:00 to 01:59:00"
  expect free_minutes("Europe/Berlin", "2027-03-28", met, false) == "03:01:00 to 23:59:00"
}

test "a time that a gap would carry over midnight isn't free" {
  expect free_minutes("America/Nuuk", "2027-03-27", none, true) == "00:00:00 to 22:59:00"
  expect free_minutes("America/Nuuk", "2027-03-27", "09:00", false) == "09:01:00 to 22:59:00"
}
