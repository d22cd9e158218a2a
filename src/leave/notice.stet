// Works out when each employer has to be told.
import time { Date }
import unicode
import ./plan { Parent, Period, Plan }
import ./scheme { NoticePeriod, NoticeRules }
import ./timeline { OutsideCalendar }
import ./units { Who }

// A period takes this parent away from work between `from` and `to`, and `due` is the last day to
// say so.
pub data Notice { who: Who, due: Date, ahead: NoticePeriod, from: Date, to: Date }

// Counts forward from the day that the employer is told, as the employer would.
spec fn is_in_time(told: Date, ahead: NoticePeriod, start: Date) -> Bool {
  match ahead {
    :months(count) => told.plus_months(count) is some(end) and end <= start
    :weeks(count) => time.days_between(told, start) >= 7 * count
    :days(count) => time.days_between(told, start) >= count
  }
}

// Lists a notice for each period that takes any working time, with the earliest due first.
pub fn notices(rules: NoticeRules, plan: Plan) -> List<Notice> {
  claim if succeeds {
    every notice in result { is_in_time(notice.due, notice.ahead, notice.from) }
  }

  var found = List<Notice>()
  for who, parent in plan.parents {
    ahead = period_for(rules, parent.employer)
    for period in parent.periods {
      (from, to) = absence(parent, period) else continue
      found.push(Notice { who, due: due_date(from, ahead), ahead, from, to })
    }
  }

  found.sorted_by(notice => notice.due)
}

// The office and the parents may not write an employer's name with the same capitals.
fn period_for(rules: NoticeRules, employer: Str) -> NoticePeriod {
  for name, period in rules.employers {
    if unicode.name_key(name) == unicode.name_key(employer) { return period }
  }

  rules.usual
}

// Returns the first and last dates on which a period takes working time.
fn absence(parent: Parent, period: Period) -> (Date, Date)? {
  dates = period.from.through(period.to).filter(date => is_absent(parent, date))
  (try dates.first(), try dates.last())
}

fn is_absent(parent: Parent, date: Date) -> Bool {
  day = parent.day(date)
  day.salaried < day.usual
}

fn due_date(start: Date, ahead: NoticePeriod) -> Date {
  claim if succeeds { is_in_time(result, ahead, start) }

  due = match ahead {
    :months(count) => start.plus_months(-count)
    :weeks(count) => start.plus_days(-7 * count)
    :days(count) => start.plus_days(-count)
  }

  due else fail OutsideCalendar {}
}
