// Values that the library's tests share.
import time { Date }
import ./plan { Leave, Parent, Period, Periods, Plan, Rota }
import ./scheme { Deadline, Level, NoticeRules, Pay, Scheme, Together }

// 14 days in all, which is few enough to run out of.
pub fn small_scheme() -> Scheme {
  Scheme {
    levels: [
      Level {
        name: "income",
        reserved_days_each: 3,
        shared_days: 4,
        pay: Pay { percent: 77.6, yearly_ceiling: 592_000, daily_minimum: 250 },
      },
      Level {
        name: "flat",
        reserved_days_each: 0,
        shared_days: 4,
        pay: Pay { daily_minimum: 180 },
      },
    ],
    together: Together { days: 1, before_age_months: 1 },
    deadlines: [Deadline { age_months: 2, keep_days: 4 }, Deadline { age_months: 3, keep_days: 0 }],
    notice: NoticeRules { usual: :months(2) },
  }
}

pub fn on(text: Str) -> Date { Date.parse(text) else panic("a test's date is a real one") }

// The same leave on all seven days of the week.
pub fn daily(from: Str, to: Str, leave: Leave) -> Period {
  Period { from: on(from), to: on(to), leave: Rota { anchor: on(from), weeks: [[leave; 7]] } }
}

pub fn full_timer(take periods: Periods) -> Parent {
  Parent {
    name: "Elin",
    employer: "Klang",
    monthly_salary: 36_500,
    work: Rota { anchor: on("2027-02-01"), weeks: [[8, 8, 8, 8, 8, 0, 0]] },
    periods,
  }
}

// The child is born on a Monday, the first day of a month that has four whole weeks.
pub fn family(take first: Periods, take second: Periods, preschool: Str = "2027-03-01") -> Plan {
  Plan {
    born: on("2027-02-01"),
    preschool: on(preschool),
    parents: [full_timer(first), full_timer(second)],
  }
}

pub const example_scheme: Str = embed "../../examples/scheme.json"
pub const example_plan: Str = embed "../../examples/plan.json"
pub const example_stretch: Str = embed "../../examples/stretch.json"
