// Worked cases of gaps in care.
import ./fixtures { Family, Worker }
import ./reading { shown }

test "gaps follow work weeks that take turns, and include Saturdays" {
  elin = Worker { work: [`{"mon-fri": 0.5}`, `{"thu-sat": 1}`], first_work_week: "2027-06-16" }
  jonas = Worker { work: [`{"mon": 0.5, "tue": "3/4", "fri-sat": 1}`] }
  report = Family { holidays: `"2027-06-25"`, elin, jonas }.report()
  expect shown(report, :gaps)[2..]
    == ["2027-06-07|2|fri, sat", "2027-06-14|3/4|tue 1/4, fri 1/2", "2027-06-21|1|sat"]
}
