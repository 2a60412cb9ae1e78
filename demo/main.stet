// Schedules some jobs in Berlin over Easter 2027, when the clocks also go forward.
import holidaycron { DayKind, Expression, Policy, TimeZone }
import time
import tzdata

const holidays: Map<Text, Text> =
  Map.of_pairs([("2027-03-26", "Good Friday"), ("2027-03-29", "Easter Monday")])

// A month without the day that's named has no firing for it, so February's payday is its last day.
const paydays_on_29th = "0 9 29 * *; 0 9 L 2 *"
const paydays_on_30th = "0 9 30 * *; 0 9 L 2 *"

fn bank_calendar(date: time.Date) -> DayKind {
  if holidays.get("{date}") is some(name) { return :holiday(name) }
  holidaycron.monday_to_friday(date)
}

fn show(job: Str, text: Str, policy: Policy, clocks: TimeZone, after: Moment) {
  Console.print("{job} ({text}, {policy.name})")
  cron = Expression.parse(text) catch error {
    Console.print("  {error}")
    return
  }

  for firing in holidaycron.next_firings(cron, clocks, after, 3, policy, bank_calendar) {
    Console.print("  {firing}")
    for line in firing.explain() { Console.print("    {line}") }
  }
}

fn show_bank_files(clocks: TimeZone, after: Moment) {
  Console.print(
    "Payroll's bank file (two business days before payday, the 30th or February's last)"
  )
  paydays = Expression.parse(paydays_on_30th)
  files =
    holidaycron.next_business_firings(paydays, clocks, after, 3, :preceding, -2, bank_calendar)
  for firing in files {
    Console.print("  {firing}")
    for line in firing.explain() { Console.print("    {line}") }
  }
}

fn main() {
  berlin = TimeZone.from_zone(tzdata.load("Europe/Berlin") else panic("tzdata has no Berlin"))
  after = time.parse("2027-03-25T08:00:00+01:00") else panic("not a time")

  show("Payroll", paydays_on_29th, :previous_business_day, berlin, after)
  show("Bank file", "0 16 * * mon-fri", :next_business_day, berlin, after)
  show("Restock", "30 2 * * *", :skip, berlin, after)
  show("Warehouse", "0 18 * * mon-fri; 0 12 * * sat", :skip, berlin, after)
  show("Typo", "0 9 31 2 *", :keep, berlin, after)
  show_bank_files(berlin, after)
}
