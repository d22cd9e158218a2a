// Values that the library's tests share.
import ./scheme { Deadline, Level, Pay, Scheme, Together }

// 14 days in all, which is few enough to run out of.
pub fn small_scheme() -> Scheme {
  Scheme {
    levels: [
      Level {
        name: "income",
        reserved_days_each: 3,
        shared_days: 4,
        pay: Pay { percent: 77.6, yearly_ceiling: 592_000, daily_minimum: 250 },
      },
      Level {
        name: "flat",
        reserved_days_each: 0,
        shared_days: 4,
        pay: Pay { daily_minimum: 180 },
      },
    ],
    together: Together { days: 1, before_age_months: 1 },
    deadlines: [Deadline { age_months: 2, keep_days: 4 }, Deadline { age_months: 3, keep_days: 0 }],
  }
}
