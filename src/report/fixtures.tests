// The family of the worked cases. It's written as JSON, so that each case goes through the readers.
import ./reading { report_from }

// By default the child is born on a Monday, and both parents work full weekdays. In June, July and
// August, a day of leave then costs 2,000 kronor in salary and pays 800.
pub data Family {
  reserved_days_each: Int = 10,
  shared_days: Int = 20,
  pay: Str = `{"daily_minimum": 800}`,
  has_flat_level: Bool = false,  // A second level, with 10 shared days that pay 200 kronor.
  together: Int = 5,
  together_months: Int = 15,
  deadlines: Str = "",
  employers: Str = `{}`,
  born: Str = "2027-06-07",
  preschool: Str = "2027-06-28",
  holidays: Str = "",
  elin: Worker = Worker {},
  jonas: Worker = Worker {},
  stretch: Str = "",
}

pub data Worker {
  employer: Str = "Klang",
  monthly_salary: Int = 44_000,
  work: List<Text> = [`{"mon-fri": 1}`],
  first_work_week: Str = "",
  days_off: Str = "",
  leave: List<Text> = [],
}

// One period of a worker's `leave`, whose weeks take turns.
pub fn period(from: Str, to: Str, weeks: [Str]) -> Text {
  """
    \{"from": "{from}", "to": "{to}", "weeks": [{weeks.join(", ")}]}
    """
}

pub const paid_weekdays = `{"mon-fri": {"paid": 1}}`
pub const unpaid_weekdays = `{"mon-fri": {"unpaid": 1}}`

pub fn Family.report(self) -> Text { report_from(@scheme_json(), @plan_json()) }

const flat_level =
  `{"name": "flat", "reserved_days_each": 0, "shared_days": 10, "pay": {"daily_minimum": 200}}`

fn Family.scheme_json(self) -> Text {
  more_levels = if @has_flat_level { ", {flat_level}" } else { "" }
  """
    \{"levels": [\{"name": "income", "reserved_days_each": {@reserved_days_each},
        "shared_days": {@shared_days}, "pay": {@pay}}{more_levels}],
      "together": \{"days": {@together}, "before_age_months": {@together_months}},
      "deadlines": [{@deadlines}],
      "notice": \{"usual": \{"months": 2}, "employers": {@employers}}}
    """
}

pub fn Family.plan_json(self) -> Text {
  stretch = if @stretch == "" { "" } else { "\"stretch\": {@stretch}," }
  """
    \{"born": "{@born}", "preschool": "{@preschool}", "holidays": [{@holidays}], {stretch}
      "parents": [{@elin.written("Elin")}, {@jonas.written("Jonas")}]}
    """
}

fn Worker.written(self, name: Str) -> Text {
  anchor = if @first_work_week == "" { "" } else { "\"first_work_week\": \"{@first_work_week}\"," }
  """
    \{"name": "{name}", "employer": "{@employer}", "monthly_salary": {@monthly_salary},
      "work": [{@work.join(", ")}], {anchor}
      "days_off": [{@days_off}], "leave": [{@leave.join(", ")}]}
    """
}

// Elin is home unpaid for the rest of June and all of July.
pub fn unpaid_summer(stretch: Str) -> Family {
  elin = Worker { leave: [period("2027-06-07", "2027-07-31", [unpaid_weekdays])] }
  Family { preschool: "2027-08-01", elin, stretch }
}
