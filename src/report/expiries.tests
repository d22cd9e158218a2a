// Worked cases of the days that expire.
import ../leave/samples { example_plan, example_scheme }
import ./reading { report_from, shown }

// By the example's report, Elin draws 173 income days and 12 flat ones, and Jonas draws 142 1/2.
test "reserved days expire in their own parent's column, even when no shared ones do" {
  scheme = example_scheme
    .replace(`"reserved_days_each": 90`, `"reserved_days_each": 200`)
    .replace("210", "0")
    .replace(`"age_months": 48, "keep_days": 96`, `"age_months": 18, "keep_days": 70`)
  expect shown(report_from(scheme, example_plan), :expiries)[1..] == [
    "draw before|age|level|for Elin|for Jonas|for either",
    "2028-12-07|18 months|income|0|14 1/2|0",
    "2028-12-07|18 months|flat|0|0|78",
    "2039-06-07|12 years|income|27|43|0",
  ]
}
