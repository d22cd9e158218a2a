// Worked cases of stretching with `round_up`.
import ../leave/samples { example_scheme, example_stretch }
import ./expected { not_rounded }
import ./fixtures { Family, Worker, paid_weekdays, period, unpaid_summer, unpaid_weekdays }
import ./reading { report_from, shown }

test "rounding takes whole days, which join their runs and count in the totals" {
  report = unpaid_summer(`{"monthly_income": 54250, "round_up": true}`).report()
  expect shown(report, :balance)[4] == "income|either|20|6|0|14|0"
  expect report.ends_with("""
    2027-06           3   2400.00  8000.00            0     0.00  44000.00  54400.00
    2027-07          13  10400.00     0.00            0     0.00  44000.00  54400.00

    Days added by stretching
    month    parent  level   days  dates
    2027-06  Elin    income     3  7-9
    2027-07  Elin    income    13  1-2, 5-9, 12-16, 19
    Lowest month: 2027-06, at 54400.00
    Months under 54250.00: none

    """)
}

test "a round_up that's false is like none" {
  expect unpaid_summer(`{"monthly_income": 54250, "round_up": false}`).report()
    == unpaid_summer(`{"monthly_income": 54250}`).report()
}

test "rounding adds nothing where stretching ends on whole days" {
  report = unpaid_summer(`{"monthly_income": 53600, "round_up": true}`).report()
  expect shown(report, :stretching)[2..] == [
    "2027-06|Elin|income|2|7-8",
    "2027-07|Elin|income|12|1-2, 5-9, 12-16",
    "Lowest month: 2027-06, at 53600.00",
    "Months under 53600.00: none",
  ]
}

test "a date is rounded up to no more than its unpaid leave" {
  leave = [
    period("2027-06-07", "2027-06-30", [`{"mon-fri": {"unpaid": 0.5}}`]),
    period("2027-07-01", "2027-07-09", [`{"mon-fri": {"paid": 0.25, "unpaid": 0.75}}`]),
  ]
  stretch = `{"monthly_income": 76100, "round_up": true}`
  report = Family { preschool: "2027-07-10", elin: Worker { leave }, stretch }.report()
  expect shown(report, :stretching)[2..] == [
    "2027-06|Elin|income|8|7-11 (1/2), 14-18 (1/2), 21-25 (1/2), 28 (1/2)",
    "2027-07|Elin|income|1 1/2|1-2 (3/4)",
    "Lowest month: 2027-06, at 76400.00",
    "Months under 76100.00: none",
  ]
}

test "both parents' dates are rounded up, and none before from" {
  leave = [period("2027-08-01", "2027-08-30", [unpaid_weekdays])]
  family = Family {
    ..unpaid_summer(`{"monthly_income": 46500, "round_up": true, "from": "2027-07-07"}`),
    preschool: "2027-08-31",
    jonas: Worker { leave },
  }

  expect shown(family.report(), :stretching)[2..] == [
    "2027-07|Elin|income|4|7-9, 12",
    "2027-08|Jonas|income|1|2",
    "Lowest month: 2027-08, at 46800.00",
    "Months under 46500.00: none",
  ]
}

test "a date is rounded up at its own level" {
  week = `{"mon-fri": {"paid": 1}, "sat-sun": {"unpaid": 1, "level": "flat"}}`
  leave = [period("2027-06-07", "2027-06-27", [week])]
  stretch = `{"monthly_income": 70275, "round_up": true}`
  report = Family { has_flat_level: true, elin: Worker { leave }, stretch }.report()
  expect shown(report, :balance)[7] == "flat|either|10|2|0|8|0"
  expect shown(report, :stretching)[2..] == [
    "2027-06|Elin|flat|2|12-13",
    "Lowest month: 2027-06, at 70400.00",
    "Months under 70275.00: none",
  ]
}

// Stretching ends each of three months on a single eighth, and draws 26 3/8 days. Elin can have 28,
// since that's all there is, or the others are kept, or Jonas needs them.
test "rounding goes by date, and leaves a date whose whole rest can't be spared" {
  leave = [period("2027-06-07", "2027-08-31", [unpaid_weekdays])]
  var family = Family {
    elin: Worker { leave },
    stretch: `{"monthly_income": 53700, "round_up": true}`,
  }

  match each("gone", "kept", "needed") {
    "gone" => family.shared_days = 18
    "kept" => family.stretch = `{"monthly_income": 53700, "round_up": true, "keep": {"income": 12}}`
    else => family.jonas.leave = [period("2027-09-01", "2027-09-16", [paid_weekdays])]
  }

  expect shown(family.report(), :refusals) == ["Planned days that won't be paid: none"]
  expect shown(family.report(), :stretching)[2..] == [
    "2027-06|Elin|income|3|7-9",
    "2027-07|Elin|income|12 1/8|1-2, 5-9, 12-16, 19 (1/8)",
    "2027-08|Elin|income|12 1/8|2-6, 9-13, 16-17, 18 (1/8)",
    not_rounded("2 dates"),
    "Lowest month: 2027-07, at 53700.00",
    "Months under 53700.00: none",
  ]
}

test "rounding doesn't push out the other parent's leave on the same date" {
  leave = [period("2027-07-19", "2027-07-19", [`{"mon": {"paid": "1/8"}}`])]
  (together, last) = each((0, "19 (3/8)"), (1, "19"))
  report = Family {
    ..unpaid_summer(`{"monthly_income": 53700, "round_up": true}`),
    together,
    jonas: Worker { leave },
  }.report()

  expect shown(report, :refusals) == ["Planned days that won't be paid: none"]
  expect shown(report, :stretching)[3].ends_with("|1-2, 5-9, 12-16, {last}")
}

// Each day that Elin draws in June lets the deadline keep a flat one, and Jonas needs 2 1/2.
test "rounding doesn't take back leave that stretching got paid after all" {
  elin = [
    period("2027-06-07", "2027-06-30", [unpaid_weekdays]),
    period("2027-08-09", "2027-08-31", [`{"mon-fri": {"unpaid": 1, "level": "flat"}}`]),
  ]
  jonas = [period("2027-09-06", "2027-09-10", [`{"mon-fri": {"paid": 0.5, "level": "flat"}}`])]
  report = Family {
    reserved_days_each: 0,
    shared_days: 10,
    has_flat_level: true,
    deadlines: `{"age_months": 1, "keep_days": 10}`,
    elin: Worker { leave: elin },
    jonas: Worker { leave: jonas },
    stretch: `{"monthly_income": 54025, "round_up": true}`,
  }.report()

  expect shown(report, :refusals) == ["Planned days that won't be paid: none"]
  expect shown(report, :stretching)[2..4]
    == ["2027-06|Elin|income|3|7-9", "2027-08|Elin|flat|1/8|9 (1/8)"]
}

test "the dates that rounding leaves are counted" {
  plan = example_stretch.replace(`{"income": 30}`, `{"income": 205}, "round_up": true`)
  expect report_from(example_scheme, plan).contains("\n{not_rounded("10 dates")}\nLowest month: ")
  report = unpaid_summer(`{"keep": {"income": 25}, "round_up": true}`).report()
  expect shown(report, :stretching)[2..] == [
    "2027-06|Elin|income|2 1/2|7-8, 9 (1/2)",
    "2027-07|Elin|income|12 1/2|1-2, 5-9, 12-16, 19 (1/2)",
    not_rounded("2 dates"),
    "Lowest month: 2027-06, at 54000.00",
  ]
}

test "a single date that rounding leaves is counted, and one that it fills isn't" {
  stretch = `{"monthly_income": 53700, "keep": {"income": 24}, "round_up": true}`
  leave = [period("2027-08-01", "2027-08-01", [`{"sun": {"paid": 0.5}}`])]
  report = Family { ..unpaid_summer(stretch), jonas: Worker { leave } }.report()
  expect shown(report, :stretching)[2..] == [
    "2027-06|Elin|income|3|7-9",
    "2027-07|Elin|income|12 1/8|1-2, 5-9, 12-16, 19 (1/8)",
    not_rounded("1 date"),
    "Lowest month: 2027-07, at 53700.00",
    "Months under 53700.00: none",
  ]
}
