// Works out when each employer has to be told.
import time { Date }
import ./plan { Parent, Period, Plan }
import ./scheme { NoticePeriod, NoticeRules, employer_key }
import ./timeline { OutsideCalendar }
import ./units { Who }

// A period takes this parent away from work between `from` and `to`, and `due` is the last day to
// say so.
pub data Notice {
  who: Who,
  due: Date,
  ahead: NoticePeriod,
  is_employer_listed: Bool,  // If not, `ahead` is the usual notice, and the name may be misspelled.
  from: Date,
  to: Date,
}

// Counts forward from the day that the employer is told, as the employer would.
pub spec fn is_in_time(told: Date, ahead: NoticePeriod, start: Date) -> Bool {
  match ahead {
    :months(count) => told.plus_months(count) is some(end) and end <= start
    :weeks(count) => time.days_between(told, start) >= 7 * count
    :days(count) => time.days_between(told, start) >= count
  }
}

// The usual work doesn't fit beside the leave.
pub spec fn is_away(parent: Parent, date: Date) -> Bool {
  day = parent.day(date)
  day.usual + day.leave.paid + day.leave.unpaid > 8
}

// The date that lies just one notice period before `start`, if the calendar has it.
pub spec fn counted_back(start: Date, ahead: NoticePeriod) -> Date? {
  match ahead {
    :months(count) => start.plus_months(-count)
    :weeks(count) => start.plus_days(-7 * count)
    :days(count) => start.plus_days(-count)
  }
}

// Lists a notice for each period that takes any working time, with the earliest due first.
pub fn notices(rules: NoticeRules, plan: Plan) -> List<Notice> {
  claim if succeeds {
    every notice in result { is_in_time(notice.due, notice.ahead, notice.from) }
  }

  // Every day away from work is within a notice of that parent's, for the same period of leave.
  claim if succeeds {
    every who, parent in plan.parents {
      every period in parent.periods {
        every date: Date {
          if period.from <= date <= period.to and is_away(parent, date) {
            any notice in result {
              notice.who == who and period.from <= notice.from <= date <= notice.to <= period.to
            }
          }
        }
      }
    }
  }

  // A notice runs from one day away to another, and is due by its own employer's period.
  claim if succeeds {
    every notice in result {
      is_away(plan.parents[notice.who], notice.from)
        and is_away(plan.parents[notice.who], notice.to)
        and notice.ahead == period_for(rules, plan.parents[notice.who].employer)
        and notice.due == counted_back(notice.from, notice.ahead)
    }
  }

  // A notice says truly whether the scheme lists its employer.
  claim if succeeds {
    every notice in result {
      notice.is_employer_listed == any name, _ in rules.employers {
        employer_key(name) == employer_key(plan.parents[notice.who].employer)
      }
    }
  }

  claim if succeeds {
    every at in 1..result.size { result[at - 1].due <= result[at].due }
  }

  // It only fails if a notice would be due before the calendar begins.
  claim if fails {
    any parent in plan.parents {
      any date: Date {
        is_away(parent, date) and counted_back(date, period_for(rules, parent.employer)) is none
      }
    }
  }

  var found = List<Notice>()
  for who, parent in plan.parents {
    ahead = period_for(rules, parent.employer)
    is_employer_listed = listed_period(rules, parent.employer) is not none
    for period in parent.periods {
      (from, to) = absence(parent, period) else continue
      found.push(Notice { who, due: due_date(from, ahead), ahead, is_employer_listed, from, to })
    }
  }

  found.sorted_by(notice => notice.due)
}

pub fn period_for(rules: NoticeRules, employer: Str) -> NoticePeriod {
  spec key = employer_key(employer)
  claim if any name, _ in rules.employers { employer_key(name) == key } {
    any name, period in rules.employers { employer_key(name) == key and result == period }
  } else {
    result == rules.usual
  }

  listed_period(rules, employer) else rules.usual
}

fn listed_period(rules: NoticeRules, employer: Str) -> NoticePeriod? {
  for name, period in rules.employers {
    if employer_key(name) == employer_key(employer) { return period }
  }

  none
}

// Returns the first and last dates on which a period takes working time.
fn absence(parent: Parent, period: Period) -> (Date, Date)? {
  claim if result is some((first, last)) {
    period.from <= first <= last <= period.to and is_away(parent, first) and is_away(parent, last)
  }

  claim every date: Date {
    if period.from <= date <= period.to and is_away(parent, date) {
      result is some((first, last)) and first <= date <= last
    }
  }

  all_dates = period.from.through(period.to)
  dates = all_dates.filter(date => is_absent(parent, date))
  prove all_dates.sorted((a, b) => a < b)
  prove dates.sorted((a, b) => a < b)
  prove every date in dates { dates[0] <= date <= dates[dates.size - 1] }

  prove every date: Date {
    if period.from <= date <= period.to and is_away(parent, date) { dates.has(date) }
  }

  (try dates.first(), try dates.last())
}

fn is_absent(parent: Parent, date: Date) -> Bool {
  claim result == is_away(parent, date)

  day = parent.day(date)
  day.salaried < day.usual
}

fn due_date(start: Date, ahead: NoticePeriod) -> Date {
  claim if succeeds { is_in_time(result, ahead, start) }
  claim if succeeds {
    result == counted_back(start, ahead)
  } else {
    counted_back(start, ahead) is none
  }

  due = match ahead {
    :months(count) => start.plus_months(-count)
    :weeks(count) => start.plus_days(-7 * count)
    :days(count) => start.plus_days(-count)
  }

  due else fail OutsideCalendar {}
}
