// Worked cases of stretching. Those with `round_up` are in rounding.tests.
import ./fixtures { Family, Worker, paid_weekdays, period, unpaid_summer }
import ./reading { shown }

test "stretching stops at the first eighth that makes a month's income enough" {
  report = unpaid_summer(`{"monthly_income": 54250}`).report()
  expect shown(report, :balance)[4] == "income|either|20|5 3/4|0|14 1/4|0"
  expect shown(report, :notices)[2..] == ["2027-04-07|Elin|Klang|2 months|2027-06-07|2027-07-30"]
  expect report.ends_with("""
    2027-06       2 7/8   2300.00  8000.00            0     0.00  44000.00  54300.00
    2027-07      12 7/8  10300.00     0.00            0     0.00  44000.00  54300.00

    Days added by stretching
    month    parent  level     days  dates
    2027-06  Elin    income   2 7/8  7-8, 9 (7/8)
    2027-07  Elin    income  12 7/8  1-2, 5-9, 12-16, 19 (7/8)
    Lowest month: 2027-06, at 54300.00
    Months under 54250.00: none

    """)
}

test "with no income to stop at, stretching evens the months out until the days are gone" {
  family = Family { ..unpaid_summer(`{}`), shared_days: 5 }
  expect shown(family.report(), :stretching)[2..] == [
    "2027-06|Elin|income|2 1/2|7-8, 9 (1/2)",
    "2027-07|Elin|income|12 1/2|1-2, 5-9, 12-16, 19 (1/2)",
    "Lowest month: 2027-06, at 54000.00",
  ]
}

test "stretching leaves the shared days that the other parent's later leave needs" {
  family = Family {
    ..unpaid_summer(`{"monthly_income": 60000}`),
    preschool: "2027-09-01",
    jonas: Worker { leave: [period("2027-08-01", "2027-08-31", [paid_weekdays])] },
  }

  expect shown(family.report(), :refusals) == ["Planned days that won't be paid: none"]
  expect shown(family.report(), :stretching)[2..] == [
    "2027-06|Elin|income|4|7-10",
    "2027-07|Elin|income|14|1-2, 5-9, 12-16, 19-20",
    "Lowest month: 2027-06, at 55200.00",
    "Months under 60000.00: 2027-06, 2027-07",
  ]
}

test "stretching begins at from, passes over vacation, and saves the days to keep" {
  var family =
    unpaid_summer(`{"from": "2027-07-07", "keep": {"income": 33}, "monthly_income": 62000}`)
  family.elin.days_off = `"2027-07-12..2027-07-16"`
  expect shown(family.report(), :stretching)[2..] == [
    "2027-07|Elin|income|7|7-9, 19-22",
    "Lowest month: 2027-07, at 59600.00",
    "Months under 62000.00: 2027-07",
  ]
}

test "stretching takes the best paid leave first, and keeps to the days together" {
  week = `{"mon-fri": {"unpaid": 1}, "sat-sun": {"paid": 0.5, "unpaid": 0.5, "level": "flat"}}`
  leave = [period("2027-06-07", "2027-06-27", [week])]
  report = Family {
    has_flat_level: true,
    together: 3,
    elin: Worker { leave },
    jonas: Worker { leave: [period("2027-06-07", "2027-06-13", [paid_weekdays])] },
    stretch: `{"monthly_income": 63250}`,
  }.report()

  expect shown(report, :balance)[8] == "Taken together: 3 of 3"
  expect shown(report, :stretching)[2..] == [
    "2027-06|Elin|income|13|7-9, 14-18, 21-25",
    "2027-06|Elin|flat|1 1/4|12-13 (1/2), 19 (1/4)",
    "Lowest month: 2027-06, at 63250.00",
    "Months under 63250.00: none",
  ]
}

test "days that would expire are drawn, even where fewer remain than were to be kept" {
  report = Family {
    ..unpaid_summer(`{"keep": {"income": 8}}`),
    reserved_days_each: 0,
    shared_days: 20,
    deadlines: `{"age_months": 1, "keep_days": 6}`,
  }.report()

  expect shown(report, :balance)[4] == "income|either|20|14|0|6|0"
  expect shown(report, :stretching)[2..] == [
    "2027-06|Elin|income|10|7-11, 14-18",
    "2027-07|Elin|income|4|1-2, 5-6",
    "Lowest month: 2027-07, at 47200.00",
  ]
}

test "nothing is added to a month that has just enough" {
  expect shown(unpaid_summer(`{"monthly_income": 44000}`).report(), :stretching) == [
    "Days added by stretching: none",
    "Lowest month: 2027-07, at 44000.00",
    "Months under 44000.00: none",
  ]
}
