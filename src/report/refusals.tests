// Worked cases of the planned days that won't be paid.
import ../leave/samples { example_plan, example_scheme }
import ./expected { elin_is_first }
import ./fixtures { Family, Worker, paid_weekdays, period, unpaid_weekdays }
import ./reading { report_from, shown }

// The example's unpaid days, once each parent has these periods too.
fn refusals_with(elin: [Text], jonas: [Text]) -> List<Text> {
  list = `"leave": [`
  [start, between, end] = example_plan.split_text(list).list() else panic("there are two parents")
  plan = "{start}{list}{elin.join(",")},{between}{list}{jonas.join(",")},{end}"
  shown(report_from(example_scheme, plan), :refusals)[2..]
}

test "a parent who's refused for being listed second is told so" {
  flat = period("2029-07-02", "2029-07-27", [`{"mon-fri": {"level": "flat", "paid": 1}}`])
  expect refusals_with([flat], [period("2029-07-02", "2029-07-27", [paid_weekdays])]) == [
    "Jonas|income|2029-07-02|2029-07-27|20|the child is too old for days together",
    elin_is_first,
  ]
}

test "the first parent's name has its control characters made harmless under the unpaid days" {
  scheme = example_scheme.replace(`"days": 60`, `"days": 10`)
  plan = example_plan.replace("Elin", `A\u001b\nB`)
  expect shown(report_from(scheme, plan), :refusals).last()
    == elin_is_first.replace("Elin", "A\u{fffd}\u{fffd}B")
}

test "a row of unpaid days doesn't span paid ones" {
  both = ["2028-12-27", "2029-07-02"].map(date => period(date, date, [paid_weekdays]))
  expect refusals_with(both, both + [period("2029-03-05", "2029-03-30", [paid_weekdays])]) == [
    "Jonas|income|2028-12-27|2028-12-27|1|the child is too old for days together",
    "Jonas|income|2029-07-02|2029-07-02|1|the child is too old for days together",
    elin_is_first,
  ]
}

test "half a day that's paid in full ends a row" {
  both = ["2027-06-07", "2027-06-09"].map(date => period(date, date, [paid_weekdays]))
  half_day = period("2027-06-08", "2027-06-08", [`{"mon-sun": {"paid": 0.5}}`])
  report = Family {
    together: 0,
    preschool: "2027-06-08",
    elin: Worker { leave: both },
    jonas: Worker { leave: both + [half_day] },
  }.report()

  expect shown(report, :refusals)[2..] == [
    "Jonas|income|2027-06-07|2027-06-07|1|the days together are used up",
    "Jonas|income|2027-06-09|2027-06-09|1|the days together are used up",
    elin_is_first,
  ]
}

test "a row goes on past another level's leave and a day that's paid in part" {
  dates = ["2027-06-07", "2027-06-21", "2027-06-28", "2027-07-07"]
  both = dates.map(date => period(date, date, [paid_weekdays]))
  elin = both + [period("2027-06-23", "2027-06-23", [`{"mon-fri": {"paid": 0.5}}`])]
  jonas = both + [
    period("2027-06-14", "2027-06-18", [paid_weekdays]),
    period("2027-06-22", "2027-06-22", [`{"mon-fri": {"paid": 1, "level": "flat"}}`]),
    period("2027-06-23", "2027-06-23", [paid_weekdays]),
  ]

  report = Family {
    has_flat_level: true,
    together: 0,
    together_months: 1,
    elin: Worker { leave: elin },
    jonas: Worker { leave: jonas },
  }.report()

  expect report.contains("""
    parent  level   first       last         days  why
    Jonas   income  2027-06-07  2027-06-07      1  the days together are used up
    Jonas   income  2027-06-21  2027-06-28  2 1/2  the days together are used up
    Jonas   income  2027-07-07  2027-07-07      1  the child is too old for days together
    {elin_is_first}

    Gaps in care
    """)
}

test "a row goes on past weekends, vacation and unpaid leave" {
  var weeks: List<Str> = [paid_weekdays]
  (days_off, has_unpaid_week, count) =
    each(("", false, 12), (`"2027-06-14..2027-06-18"`, false, 7), ("", true, 7))
  if has_unpaid_week { weeks.push(unpaid_weekdays) }

  jonas = Worker { days_off, leave: [period("2027-06-07", "2027-06-27", weeks)] }
  family = Family { reserved_days_each: 3, shared_days: 0, jonas }
  expect shown(family.report(), :refusals)[2..]
    == ["Jonas|income|2027-06-10|2027-06-25|{count}|their own and the shared days are gone"]
}
