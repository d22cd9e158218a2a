// Follows a plan one date at a time, drawing days from the ledger and letting them expire.
part timeline_terms, proofs/timeline

import time { Date }
import ./ledger { Ledger, Request }
import ./plan { Plan, PlannedDay }
import ./scheme { Age, Deadline, Level, Scheme }
import ./units { Eighths, Portion, Who, full_day }

pub data Timeline {
  days: List<Day>,         // Every date from the birth to the plan's last day.
  ledger: Ledger,          // As it stands after that day.
  expiries: List<Expiry>,  // Every deadline in order. Those after the plan are a forecast.
}

pub data Day { date: Date, parents: [ParentDay; 2] }
pub data ParentDay { worked: Portion, paid: Portion, level: Size, refusal: Refusal? }

// Leave that was planned as paid, and can't be. The parent still stays home.
pub data Refusal { amount: Portion, reason: Reason }
pub type Reason = no_days_left | no_days_together_left | too_old_for_together

// What a deadline takes from each of the scheme's levels.
pub data Expiry { cutoff: Cutoff, losses: List<Loss> }
pub data Cutoff { date: Date, age_months: Age, keep: Eighths }
pub data Loss { reserved: [Eighths; 2], shared: Eighths }

// A date that was worked out isn't in the years 0 to 9999.
pub data OutsideCalendar {}

pub fn lay_out(scheme: Scheme, plan: Plan) -> Timeline {
  claim succeeds == ages_fit_calendar(scheme, plan.born)

  // Every date is there, with the work that was planned for it.
  claim if succeeds {
    result.days.map(day => day.date) == plan.born.through(plan.last_day())
  }

  claim if succeeds {
    every day in result.days {
      every who in 0..2 {
        day.parents[who].worked == plan.parents[who].day(day.date).worked
      }
    }
  }

  // No planned leave is dropped without a refusal, and nothing else is paid.
  claim if succeeds {
    every day in result.days {
      every who in 0..2 {
        day.parents[who].accounts_for(plan.parents[who].day(day.date))
      }
    }
  }

  // The accounts have the scheme's days, and what they count as used is what the days paid.
  claim if succeeds { result.ledger.accounts.size == scheme.levels.size }
  claim if succeeds {
    every at, level in scheme.levels {
      result.ledger.accounts[at].entitlements()
        == (level.reserved_days_each * 8, level.reserved_days_each * 8, level.shared_days * 8)
    }
  }

  claim if succeeds {
    every at, account in result.ledger.accounts {
      every who in 0..2 { account.used_by(who) == paid_to(who, at, result.days) }
    }
  }

  // Nobody is paid so much that it would have to come from the other parent's days.
  claim if succeeds {
    every at, level in scheme.levels {
      every who in 0..2 {
        paid_to(who, at, result.days) <= (level.reserved_days_each + level.shared_days) * 8
      }
    }
  }

  // Work and paid leave fit in one day.
  claim if succeeds {
    every day in result.days {
      every own in day.parents { own.worked + own.paid <= 8 }
    }
  }

  // Days together keep to their number and their age limit.
  claim if succeeds { paid_together(result.days) <= scheme.together.days * 8 }
  claim if succeeds and plan.born.plus_months(scheme.together.before_age_months) is some(end) {
    every day in result.days { day.date < end or day.paid() <= 8 }
  }

  // The ledger's count of days together is what the days paid, out of the scheme's number.
  claim if succeeds {
    result.ledger.together == paid_together(result.days)
      and result.ledger.together_limit == scheme.together.days * 8
  }

  // From a deadline on, no more is paid than it lets the family keep.
  claim if succeeds {
    every deadline in scheme.deadlines {
      plan.born.plus_months(deadline.age_months) is some(date)
        and paid_since(date, result.days) <= deadline.keep_days * 8
    }
  }

  // The expiries are the scheme's deadlines, in order, and each takes no more than it has to.
  claim if succeeds {
    result.expiries.map(expiry => expiry.cutoff) == cutoffs_for(scheme, plan.born)
  }

  claim if succeeds {
    takes_the_excess(result.expiries, entitlement_of(scheme), result.days)
  }

  // The balance counts as expired only what the deadlines within the plan took.
  claim if succeeds {
    has_lost(result.ledger, expiries_through(plan.last_day(), result.expiries))
  }

  // Leave is only refused for a reason that's true on its date.
  claim if succeeds and plan.born.plus_months(scheme.together.before_age_months) is some(end) {
    refuses_with_cause(result.days, result.expiries, scheme, end)
  }

  cutoffs = cutoffs_for(scheme, plan.born)
  together_ends = date_at_age(plan.born, scheme.together.before_age_months)
  var ledger = Ledger(scheme), days = List<Day>(), expiries = List<Expiry>()
  spec opening = ledger
  spec entitlement = entitlement_of(scheme)
  prove ledger.unspent() == entitlement
  dates = plan.born.through(plan.last_day())
  for done, date in dates {
    invariant days.map(day => day.date) == dates[..done]
    invariant every day in days {
      every who in 0..2 {
        day.parents[who].worked == plan.parents[who].day(day.date).worked
      }
    }

    invariant every day in days {
      every who in 0..2 {
        day.parents[who].accounts_for(plan.parents[who].day(day.date))
      }
    }

    invariant ledger.has_limits_of(opening)
    invariant ledger.together == paid_together(days)
    invariant every at, account in ledger.accounts {
      every who in 0..2 { account.used_by(who) == paid_to(who, at, days) }
    }

    invariant every day in days {
      every own in day.parents { own.worked + own.paid <= 8 }
    }

    invariant every day in days { day.date < together_ends or day.paid() <= 8 }
    invariant every cutoff in cutoffs {
      if time.days_between(plan.born, cutoff.date) < done {
        paid_since(cutoff.date, days) + ledger.unspent() <= cutoff.keep
      } else {
        paid_since(cutoff.date, days) == 0
      }
    }

    invariant expiries.size <= cutoffs.size
    invariant every at, expiry in expiries { expiry.cutoff == cutoffs[at] }
    invariant every at, cutoff in cutoffs {
      (at < expiries.size) == (time.days_between(plan.born, cutoff.date) < done)
    }

    invariant ledger.unspent() == entitlement - paid_in(days) - lost_in(expiries)
    invariant takes_the_excess(expiries, entitlement, days)
    invariant has_lost(ledger, expiries)
    invariant refuses_with_cause(days, expiries, scheme, together_ends)

    passed = expire_all(edit ledger, due_by(date, cutoffs[expiries.size..]))
    prove every cutoff in cutoffs { cutoff.date != date or ledger.unspent() <= cutoff.keep }
    proof excess_with_expiries(expiries, passed, entitlement, days)
    proof causes_with_expiries(days, expiries, passed, scheme, together_ends)
    expiries.append(passed)
    prove has_lost(ledger, expiries)
    day = draw_day(edit ledger, plan, date, may_overlap: date < together_ends)
    proof excess_with_day(expiries, entitlement, days, day)
    prove has_lost(ledger, expiries)
    proof reasons_from_ledger(ledger, day, scheme, together_ends, days + [day], expiries)
    proof causes_with_day(days, day, expiries, scheme, together_ends)
    days.push(day)
  }

  var forecast = copy ledger
  later = expire_all(edit forecast, cutoffs[expiries.size..])
  proof excess_with_expiries(expiries, later, entitlement, days)
  proof causes_with_expiries(days, expiries, later, scheme, together_ends)
  prove time.days_between(plan.born, plan.last_day()) == dates.size - 1
  proof forecast_is_left_out(plan.last_day(), expiries, later)
  expiries.append(later)

  Timeline { days, ledger, expiries }
}

internal fn date_at_age(born: Date, months: Age) -> Date {
  claim if succeeds { time.days_between(born, result) > 0 }

  born.plus_months(months) else fail OutsideCalendar {}
}

internal fn cutoffs_for(scheme: Scheme, born: Date) -> List<Cutoff> {
  claim succeeds
    == every deadline in scheme.deadlines { born.plus_months(deadline.age_months) is not none }
  claim if succeeds {
    every cutoff in result { time.days_between(born, cutoff.date) > 0 }
  }

  claim if succeeds {
    every deadline in scheme.deadlines {
      any cutoff in result { cutoff.stands_for(deadline, born) }
    }
  }

  claim if succeeds {
    result.size == scheme.deadlines.size and every cutoff in result {
      any deadline in scheme.deadlines { cutoff.stands_for(deadline, born) }
    }
  }

  claim if succeeds { result.sorted((a, b) => a.date < b.date) }

  cutoffs = scheme.deadlines.map(deadline => Cutoff {
    date: date_at_age(born, deadline.age_months),
    age_months: deadline.age_months,
    keep: deadline.keep_days * full_day,
  })

  cutoffs.sorted_by(cutoff => cutoff.date)
}

// `cutoffs` are in order.
fn due_by(date: Date, cutoffs: [Cutoff]) -> [Cutoff] {
  cutoffs[..cutoffs.partition_point(cutoff => cutoff.date <= date)]
}

// `left` is what the family has before the first of them.
spec fn takes_excess_of(expiries: [Expiry], left: Int) -> Bool {
  every at, expiry in expiries {
    expiry.total() == max(left - lost_in(expiries[..at]) - expiry.cutoff.keep, 0)
  }
}

fn expire_all(edit ledger: Ledger, cutoffs: [Cutoff]) -> List<Expiry> {
  claim ledger.has_limits_of(old ledger) and ledger.has_draws_of(old ledger)
  claim ledger.unspent() <= (old ledger).unspent()
  claim every cutoff in cutoffs { ledger.unspent() <= cutoff.keep }
  claim result.size == cutoffs.size and every at, expiry in result { expiry.cutoff == cutoffs[at] }
  claim ledger.unspent() == (old ledger).unspent() - lost_in(result)
  claim takes_excess_of(result, (old ledger).unspent())
  claim every level, account in ledger.accounts {
    every who in 0..2 {
      account.reserved[who].expired
        == (old ledger).accounts[level].reserved[who].expired + reserved_lost(who, level, result)
    }
      and account.shared.expired
        == (old ledger).accounts[level].shared.expired + shared_lost(level, result)
  }

  var expiries = List<Expiry>()
  for done, cutoff in cutoffs {
    invariant expiries.size == done
    invariant ledger.unspent() == (old ledger).unspent() - lost_in(expiries)
    invariant takes_excess_of(expiries, (old ledger).unspent())

    expiries.push(expire(edit ledger, cutoff))
  }

  expiries
}

fn expire(edit ledger: Ledger, cutoff: Cutoff) -> Expiry {
  claim result.total() == (old ledger).unspent() - ledger.unspent()

  before = copy ledger.accounts
  ledger.keep_at_most(cutoff.keep)
  losses = List.filled_by(before.size, level => {
    (was, now) = (before[level], ledger.accounts[level])
    Loss {
      reserved: [
        now.reserved[0].expired - was.reserved[0].expired,
        now.reserved[1].expired - was.reserved[1].expired,
      ],
      shared: now.shared.expired - was.shared.expired,
    }
  })

  prove every level, loss in losses {
    loss.total() == before[level].unspent() - ledger.accounts[level].unspent()
  }

  Expiry { cutoff, losses }
}

// `ledger` is as it stands after the day was drawn.
spec fn Day.is_explained_by(self, ledger: Ledger, may_overlap: Bool) -> Bool {
  every who, own in @parents {
    if own.refusal is some(refusal) {
      ledger.accounts.get(own.level) is some(account)
        and (refusal.reason is :no_days_left) == (account.left_for(who) == 0)
        and if refusal.reason is not :no_days_left {
          who == 1
            and @paid() >= 8
            and (refusal.reason is :no_days_together_left) == may_overlap
            and (not may_overlap or ledger.together == ledger.together_limit)
        }
    }
  }
}

fn draw_day(edit ledger: Ledger, plan: Plan, date: Date, may_overlap: Bool) -> Day {
  claim result.is_explained_by(ledger, may_overlap)

  first = plan.parents[0].day(date)
  second = plan.parents[1].day(date)
  paid = ledger.draw([request_for(first), request_for(second)], may_overlap)
  Day {
    date,
    parents: [
      outcome(ledger, 0, first, paid[0], may_overlap),
      outcome(ledger, 1, second, paid[1], may_overlap),
    ],
  }
}

internal fn request_for(day: PlannedDay) -> Request {
  Request { level: day.leave.level, amount: day.leave.paid }
}

// `ledger` is as it stands after the day was drawn.
fn outcome(
  ledger: Ledger,
  who: Who,
  day: PlannedDay,
  paid: Portion,
  may_overlap: Bool,
) -> ParentDay {
  level = day.leave.level
  reason = refusal_reason(ledger.accounts[level].has_days_for(who), may_overlap)
  refusal: Refusal? = if paid < day.leave.paid {
    Refusal { amount: day.leave.paid - paid, reason }
  } else {
    none
  }

  ParentDay { worked: day.worked, paid, level, refusal }
}

table refusal_reason(has_days: Bool, may_overlap: Bool) -> Reason {
  false | _     => :no_days_left
  true  | true  => :no_days_together_left
  true  | false => :too_old_for_together
}
