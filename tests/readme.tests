// Checks what README.md tells its readers. People copy its payroll, so that's read from the page.
import holidaycron { BusinessFiring, DayKind, Expression, monday_to_friday, next_business_firings }
import time
import ./helpers { moment, named }

const readme: [u8] = embed "../README.md"

fn bank_calendar(date: time.Date) -> DayKind {
  if date.month == 12 and date.day == 24 { return :holiday("Christmas Eve") }
  monday_to_friday(date)
}

fn payroll_files(after: Str, count: Size) -> List<BusinessFiring> {
  (_, rest) = readme.cut_bytes(`paydays = Expression.parse("`)
  (text, _) = (rest else panic("README.md has no payroll")).cut('"')
  paydays = Expression.parse(text.utf8_lossy())
  berlin = named("Europe/Berlin")
  next_business_firings(paydays, berlin, moment(after), count, :preceding, -2, bank_calendar)
}

fn payday_of(file: BusinessFiring) -> time.Date {
  file.causes[0].shift.counted_from else panic("not counted")
}

test "the payroll pays February" {
  files = payroll_files("2027-01-01T00:00:00Z", 3) + payroll_files("2028-02-01T00:00:00Z", 1)
  expect files.map(file => "{file} for {payday_of(file)}") == [
    "2027-01-27T09:00:00+01:00 for 2027-01-29",
    "2027-02-24T09:00:00+01:00 for 2027-02-26",
    "2027-03-26T09:00:00+01:00 for 2027-03-30",
    "2028-02-25T09:00:00+01:00 for 2028-02-29",
  ]
}

test "the payroll prints what the page shows" {
  var shown = ""
  for file in payroll_files("2027-01-01T00:00:00Z", 3) {
    shown.add("    {file}: send the file for {payday_of(file)}\n")
    for line in file.explain() { shown.add("      {line}\n") }
  }

  expect readme.contains("\n\n{shown}\n")
}

// These 28 years have a common year and a leap year that start on each day of the week.
test "the payroll pays once in every month of every kind of year" {
  for months, file in payroll_files("2027-01-01T00:00:00Z", 28 * 12) {
    payday = payday_of(file)
    expect (payday.year, payday.month) == (2027 + months / 12, 1 + months % 12)
    expect file.causes.sum(cause => cause.count) == 1
  }
}
