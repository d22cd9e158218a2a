// Worked cases of the days that expire.
import ../leave/samples { example_plan, example_scheme }
import ./fixtures { Family, Worker, paid_weekdays, period }
import ./reading { report_from, shown }

// By the example's report, Elin draws 173 income days and 12 flat ones, and Jonas draws 142 1/2.
test "reserved days expire in their own parent's column, even when no shared ones do" {
  scheme = example_scheme
    .replace(`"reserved_days_each": 90`, `"reserved_days_each": 200`)
    .replace("210", "0")
    .replace(`"age_months": 48, "keep_days": 96`, `"age_months": 18, "keep_days": 70`)
  expect shown(report_from(scheme, example_plan), :expiries)[1..] == [
    "draw before|age|level|for Elin|for Jonas|for either",
    "2028-12-07|18 months|income|0|14 1/2|0",
    "2028-12-07|18 months|flat|0|0|78",
    "2039-06-07|12 years|income|27|43|0",
  ]
}

test "days expire on a short month's last day, before any are drawn, and later in a forecast" {
  leave = [
    period("2027-02-01", "2027-02-05", [paid_weekdays]),
    period("2027-02-28", "2027-02-28", [`{"mon-sun": {"paid": 1, "level": "flat"}}`]),
  ]

  report = Family {
    shared_days: 4,
    has_flat_level: true,
    deadlines: `{"age_months": 12, "keep_days": 0}, {"age_months": 1, "keep_days": 12}`,
    born: "2027-01-31",
    preschool: "2027-02-08",
    elin: Worker { leave },
  }.report()

  expect shown(report, :balance)[2..8] == [
    "income|Elin|10|5|0|5|0",
    "income|Jonas|10|0|0|7|3",
    "income|either|4|0|0|0|4",
    "flat|Elin|0|0|0|0|0",
    "flat|Jonas|0|0|0|0|0",
    "flat|either|10|0|0|0|10",
  ]
  expect shown(report, :refusals)[2..]
    == ["Elin|flat|2027-02-28|2027-02-28|1|their own and the shared days are gone"]
  expect shown(report, :expiries)[2..] == [
    "2027-02-28|1 month|income|0|3|4",
    "2027-02-28|1 month|flat|0|0|10",
    "2028-01-31|1 year|income|5|7|0",
  ]
}
