// Checks what README.md tells its readers. People copy its payroll, so that's read from the page.
import holidaycron { BusinessFiring, DayKind, Expression, TimeZone, Transition }
import holidaycron { monday_to_friday, next_business_firings, next_firings }
import time
import ./helpers { moment, named, story }

const readme: [u8] = embed "../README.md"

fn bank_calendar(date: time.Date) -> DayKind {
  if date.month == 12 and date.day == 24 { return :holiday("Christmas Eve") }
  monday_to_friday(date)
}

test "the first job and the restock print what the page shows" {
  (text, after, count) = each(
    ("0 9 24 * *", "2027-12-01T00:00:00Z", 2),
    ("0 18 * * mon-fri; 0 12 * * sat", "2027-12-23T00:00:00Z", 3),
  )

  expect readme.contains("Expression.parse(\"{text}\")") and readme.contains(after)

  cron = Expression.parse(text)
  berlin = named("Europe/Berlin")
  firings = next_firings(cron, berlin, moment(after), count, :next_business_day, bank_calendar)
  shown = story(firings).map(line => "    {line}\n").join("")
  expect readme.contains("\n\n{shown}\n")
}

fn payroll_files(after: Str, count: Size) -> List<BusinessFiring> {
  (_, rest) = readme.cut_bytes(`paydays = Expression.parse("`)
  (text, _) = (rest else panic("README.md has no payroll")).cut('"')
  paydays = Expression.parse(text.utf8_lossy())
  berlin = named("Europe/Berlin")
  next_business_firings(paydays, berlin, moment(after), count, :preceding, -2, bank_calendar)
}

fn payday_of(file: BusinessFiring) -> time.Date {
  file.causes[0].shift.counted_from else panic("not counted")
}

test "the payroll pays February" {
  files = payroll_files("2027-01-01T00:00:00Z", 3) + payroll_files("2028-02-01T00:00:00Z", 1)
  expect files.map(file => "{file} for {payday_of(file)}") == [
    "2027-01-27T09:00:00+01:00 for 2027-01-29",
    "2027-02-24T09:00:00+01:00 for 2027-02-26",
    "2027-03-26T09:00:00+01:00 for 2027-03-30",
    "2028-02-25T09:00:00+01:00 for 2028-02-29",
  ]
}

test "the payroll prints what the page shows" {
  var shown = ""
  for file in payroll_files("2027-01-01T00:00:00Z", 3) {
    shown.add("    {file}: send the file for {payday_of(file)}\n")
    for line in file.explain() { shown.add("      {line}\n") }
  }

  expect readme.contains("\n\n{shown}\n")
}

// These 28 years have a common year and a leap year that start on each day of the week.
test "the payroll pays once in every month of every kind of year" {
  for months, file in payroll_files("2027-01-01T00:00:00Z", 28 * 12) {
    payday = payday_of(file)
    expect (payday.year, payday.month) == (2027 + months / 12, 1 + months % 12)
    expect file.causes.sum(cause => cause.count) == 1
  }
}

test "a corrected zone runs a job again, and its cause has the same due time" {
  cron = Expression.parse("0 9 15 * *")
  march = Transition { at: moment("2027-03-28T01:00:00Z"), offset_seconds: 7200 }
  october = Transition { at: moment("2027-10-31T01:00:00Z"), offset_seconds: 3600 }
  after = moment("2027-11-01T00:00:00Z")

  first = next_firings(cron, TimeZone.new(3600, [march]), after, 1, :keep, monday_to_friday)
  corrected = TimeZone.new(3600, [march, october])
  again = next_firings(cron, corrected, first[0].at, 1, :keep, monday_to_friday)
  expect (first + again).map(firing => "{firing} for {firing.causes[0].first_due}") == [
    "2027-11-15T09:00:00+02:00 for 2027-11-15T09:00:00",
    "2027-11-15T09:00:00+01:00 for 2027-11-15T09:00:00",
  ]
}

test "a corrected offset sends a file again, and its cause has the same due time" {
  cron = Expression.parse("0 9 15 * *")
  berlin = named("Europe/Berlin")
  after = moment("2027-03-01T00:00:00Z")

  first = next_business_firings(cron, berlin, after, 1, :preceding, -2, monday_to_friday)
  again = next_business_firings(cron, berlin, first[0].at, 1, :preceding, -1, monday_to_friday)
  expect (first + again).map(file => "{file} for {file.causes[0].first_due}") == [
    "2027-03-11T09:00:00+01:00 for 2027-03-15T09:00:00",
    "2027-03-12T09:00:00+01:00 for 2027-03-15T09:00:00",
  ]
}
