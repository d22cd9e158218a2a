// Follows a plan one date at a time, drawing days from the ledger and letting them expire.
import time { Date }
import ./ledger { Ledger, Request }
import ./plan { Plan, PlannedDay }
import ./scheme { Age, Scheme }
import ./units { Eighths, Portion, Who, full_day }

pub data Timeline {
  days: List<Day>,         // Every date from the birth to the plan's last day.
  ledger: Ledger,          // As it stands after that day.
  expiries: List<Expiry>,  // Every deadline in order. Those after the plan are a forecast.
}

pub data Day { date: Date, parents: [ParentDay; 2] }
pub data ParentDay { worked: Portion, paid: Portion, level: Size, refusal: Refusal? }

// Leave that was planned as paid, and can't be. The parent still stays home.
pub data Refusal { amount: Portion, reason: Reason }
pub type Reason = no_days_left | no_days_together_left | too_old_for_together

// What a deadline takes from each of the scheme's levels.
pub data Expiry { cutoff: Cutoff, losses: List<Loss> }
pub data Cutoff { date: Date, age_months: Age, keep: Eighths }
pub data Loss { reserved: [Eighths; 2], shared: Eighths }

// A date that was worked out isn't in the years 0 to 9999.
pub data OutsideCalendar {}

pub fn lay_out(scheme: Scheme, plan: Plan) -> Timeline {
  cutoffs = cutoffs_for(scheme, plan.born)
  together_ends = date_at_age(plan.born, scheme.together.before_age_months)
  var ledger = Ledger(scheme), days = List<Day>(), expiries = List<Expiry>()
  for date in plan.born.through(plan.last_day()) {
    while expiries.size < cutoffs.size and cutoffs[expiries.size].date <= date {
      expiries.push(expire(edit ledger, cutoffs[expiries.size]))
    }

    days.push(draw_day(edit ledger, plan, date, may_overlap: date < together_ends))
  }

  var forecast = copy ledger
  for cutoff in cutoffs[expiries.size..] { expiries.push(expire(edit forecast, cutoff)) }

  Timeline { days, ledger, expiries }
}

fn date_at_age(born: Date, months: Age) -> Date {
  born.plus_months(months) else fail OutsideCalendar {}
}

fn cutoffs_for(scheme: Scheme, born: Date) -> List<Cutoff> {
  cutoffs = scheme.deadlines.map(deadline => Cutoff {
    date: date_at_age(born, deadline.age_months),
    age_months: deadline.age_months,
    keep: deadline.keep_days * full_day,
  })

  cutoffs.sorted_by(cutoff => cutoff.date)
}

fn expire(edit ledger: Ledger, cutoff: Cutoff) -> Expiry {
  before = copy ledger.accounts
  ledger.keep_at_most(cutoff.keep)
  losses = List.filled_by(before.size, level => {
    (was, now) = (before[level], ledger.accounts[level])
    Loss {
      reserved: [
        now.reserved[0].expired - was.reserved[0].expired,
        now.reserved[1].expired - was.reserved[1].expired,
      ],
      shared: now.shared.expired - was.shared.expired,
    }
  })

  Expiry { cutoff, losses }
}

fn draw_day(edit ledger: Ledger, plan: Plan, date: Date, may_overlap: Bool) -> Day {
  first = plan.parents[0].day(date)
  second = plan.parents[1].day(date)
  paid = ledger.draw([request_for(first), request_for(second)], may_overlap)
  Day {
    date,
    parents: [
      outcome(ledger, 0, first, paid[0], may_overlap),
      outcome(ledger, 1, second, paid[1], may_overlap),
    ],
  }
}

fn request_for(day: PlannedDay) -> Request {
  Request { level: day.leave.level, amount: day.leave.paid }
}

// `ledger` is as it stands after the day was drawn.
fn outcome(
  ledger: Ledger,
  who: Who,
  day: PlannedDay,
  paid: Portion,
  may_overlap: Bool,
) -> ParentDay {
  level = day.leave.level
  reason = refusal_reason(ledger.accounts[level].has_days_for(who), may_overlap)
  refusal: Refusal? = if paid < day.leave.paid {
    Refusal { amount: day.leave.paid - paid, reason }
  } else {
    none
  }

  ParentDay { worked: day.worked, paid, level, refusal }
}

table refusal_reason(has_days: Bool, may_overlap: Bool) -> Reason {
  false | _     => :no_days_left
  true  | true  => :no_days_together_left
  true  | false => :too_old_for_together
}
