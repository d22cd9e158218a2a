// Worked cases of monthly income.
import ./fixtures { Family, Worker, paid_weekdays, period }
import ./reading { shown }

test "a day pays a percentage of the salary, which counts up to the ceiling" {
  partly_paid = `{"mon-fri": {"paid": "3/8", "unpaid": "5/8"}}`
  report = Family {
    pay: `{"percent": 77.6, "yearly_ceiling": 592000, "daily_minimum": 250}`,
    preschool: "2027-06-21",
    elin: Worker {
      monthly_salary: 80_000,
      leave: [period("2027-06-07", "2027-06-13", [partly_paid])],
    },
    jonas: Worker {
      monthly_salary: 36_500,
      leave: [period("2027-06-14", "2027-06-20", [paid_weekdays])],
    },
  }.report()

  expect shown(report, :income)[2..]
    == ["2027-06|1 7/8|2359.89|61818.18|5|4656.00|28204.55|97038.62"]
}

test "a month with no work has the salary that the turn before it earned" {
  elin = Worker { employer: "", monthly_salary: 0, work: [`{}`] }
  jonas = Worker {
    monthly_salary: 40_000,
    work: List.filled_by(10, week => if week < 5 { `{"mon-sun": 1}` } else { `{}` }),
    first_work_week: "2027-07-26",
    leave: [period("2027-08-23", "2027-08-29", [`{"mon-sun": {"unpaid": 1}}`])],
  }

  report = Family { preschool: "2027-10-01", elin, jonas }.report()
  expect shown(report, :income)[2..] == [
    "2027-06|0|0.00|0.00|0|0.00|40000.00|40000.00",
    "2027-07|0|0.00|0.00|0|0.00|40000.00|40000.00",
    "2027-08|0|0.00|0.00|0|0.00|30344.83|30344.83",
    "2027-09|0|0.00|0.00|0|0.00|32000.00|32000.00",
  ]
}
