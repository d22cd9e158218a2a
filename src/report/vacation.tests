// Worked cases of vacation and holidays during leave.
import ../leave/samples { example_plan, example_scheme }
import ./fixtures { Family, Worker, paid_weekdays, period }
import ./reading { report_from, shown }

test "a July of vacation in the middle of leave draws no days, and has its whole salary" {
  plan = example_plan.replace(`34500,`, `34500, "days_off": ["2028-07-03..2028-07-30"],`)
  july = shown(report_from(example_scheme, plan), :income).filter(row => row.starts_with("2028-07"))
  expect july == ["2028-07|0|0.00|41000.00|0|0.00|34500.00|75500.00"]
}

test "a week of vacation has no leave, even at its weekend, and doesn't split the notice" {
  half_paid = `{"mon-sun": {"paid": 0.5, "unpaid": 0.5}}`
  leave = [period("2027-06-07", "2027-06-27", [paid_weekdays, half_paid])]
  report = Family { elin: Worker { days_off: `"2027-06-14..2027-06-20"`, leave } }.report()
  expect shown(report, :balance)[0] == "Days at the end of 2027-06-27"
  expect shown(report, :gaps) == ["Gaps in care before preschool on 2027-06-28: none"]
  expect shown(report, :notices)[2..] == ["2027-04-07|Elin|Klang|2 months|2027-06-07|2027-06-25"]
  expect shown(report, :income)[2..] == ["2027-06|10|8000.00|24000.00|0|0.00|44000.00|76000.00"]
}

test "no notice begins or ends on vacation, and a period that's all vacation has none" {
  elin = Worker {
    days_off: `"2027-06-07..2027-06-09", "2027-06-25"`,
    leave: [period("2027-06-07", "2027-06-27", [paid_weekdays])],
  }

  jonas = Worker {
    days_off: `"2027-06-14..2027-06-18"`,
    leave: [period("2027-06-14", "2027-06-18", [paid_weekdays])],
  }

  report = Family { elin, jonas }.report()
  expect shown(report, :balance)[5] == "Taken together: 0 of 5"
  expect shown(report, :notices)[2..] == ["2027-04-10|Elin|Klang|2 months|2027-06-10|2027-06-24"]
  expect shown(report, :income)[2..] == ["2027-06|11|8800.00|22000.00|0|0.00|44000.00|74800.00"]
}

test "leave on a holiday is drawn and costs salary, unless the date is vacation too" {
  elin = Worker {
    days_off: `"2027-06-24..2027-06-25"`,
    leave: [period("2027-06-07", "2027-06-27", [paid_weekdays])],
  }

  report = Family { holidays: `"2027-06-07", "2027-06-25"`, elin }.report()
  expect shown(report, :notices)[2..] == ["2027-04-07|Elin|Klang|2 months|2027-06-07|2027-06-23"]
  expect shown(report, :income)[2..] == ["2027-06|13|10400.00|18000.00|0|0.00|44000.00|72400.00"]
}

test "vacation is neither refused nor taken together" {
  elin = Worker {
    days_off: `"2027-06-07..2027-06-09", "2027-06-24..2027-06-25"`,
    leave: [period("2027-06-07", "2027-06-27", [paid_weekdays])],
  }

  jonas = Worker {
    employer: "Verket",
    leave: [period("2027-06-07", "2027-06-13", [paid_weekdays])],
  }

  report = Family { reserved_days_each: 8, shared_days: 0, together: 3, elin, jonas }.report()
  expect shown(report, :balance)[5] == "Taken together: 2 of 3"
  expect shown(report, :refusals)[2..]
    == ["Elin|income|2027-06-22|2027-06-23|2|their own and the shared days are gone"]
  expect shown(report, :notices)[2..] == [
    "2027-04-07|Jonas|Verket|2 months|2027-06-07|2027-06-11",
    "2027-04-10|Elin|Klang|2 months|2027-06-10|2027-06-23",
  ]
  expect shown(report, :income)[2..] == ["2027-06|8|6400.00|24000.00|5|4000.00|34000.00|68400.00"]
}
