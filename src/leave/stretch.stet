// Chooses which unpaid leave to take paid, by the fixed rule that README.md gives. This file has
// what callers are promised, and its parts have the steps.
part stretch/choosing, stretch/rounding, stretch/applying, stretch/checking, proofs/stretch

import time { Date }
import ./draft { Draft, Place }
import ./ledger { Ledger }
import ./plan { DaysToKeep, Parent, Plan, Stretch, max_stretched_dates }
import ./scheme { Scheme }
import ./timeline { ParentDay, Timeline, ages_fit_calendar, lay_out }
import ./units { Amount, Portion, Who, full_day }

pub data Stretched {
  plan: Plan,             // With the added leave written as paid, and no `stretch` left to do.
  added: List<Addition>,  // By date, and then by parent.
}

// Unpaid leave that's now paid. `level` is a position in the scheme's levels.
pub data Addition { date: Date, who: Who, level: Size, amount: Portion }

// How much more paid leave a parent has planned for a date.
spec fn added_on(date: Date, who: Who, stretched: Plan, original: Plan) -> Int {
  stretched.parents[who].day(date).leave.paid - original.parents[who].day(date).leave.paid
}

pub spec fn is_stretch_of(stretched: Plan, original: Plan) -> Bool {
  opaque
  stretched.born == original.born
    and stretched.preschool == original.preschool
    and stretched.last_day() == original.last_day()
    and every who in 0..2 {
      every date: Date {
        amount = added_on(date, who, stretched, original)
        amount >= 0
          and stretched.parents[who].day(date)
            .pays_more_than(original.parents[who].day(date), amount)
      }
    }
}

// Only a part of its date's unpaid leave was chosen, and it has all of that leave.
spec fn Addition.rounds_up(self, chosen: Addition, plan: Plan) -> Bool {
  (@date, @who, @level) == (chosen.date, chosen.who, chosen.level)
    and 0 < chosen.amount < @amount
    and @amount == plan.parents[@who].day(@date).leave.unpaid
}

// A plan with no `stretch` stays as it is.
pub fn Stretched.new(scheme: Scheme, plan: Plan) -> Stretched {
  require plan.fits_levels(scheme.levels.size)
  require plan.stretch is none or plan.date_count() <= max_stretched_dates
  require if plan.stretch?.from is some(from) { plan.has_date(from) }
  claim succeeds == (plan.stretch is none or ages_fit_calendar(scheme, plan.born))

  // The plan keeps its dates and everyone's hours, and only unpaid leave becomes paid.
  claim if succeeds { is_stretch_of(result.plan, plan) }

  // The list has all that was added, and nothing else.
  claim if succeeds {
    every each in result.added {
      each.amount == added_on(each.date, each.who, result.plan, plan)
        and each.level == plan.parents[each.who].day(each.date).leave.level
    }
  }

  claim if succeeds {
    every date: Date {
      every who in 0..2 {
        added_on(date, who, result.plan, plan) == 0
          or result.added.any(each => each.date == date and each.who == who)
      }
    }
  }

  // Neither parent is paid less on any date, and all that was added is paid on top of that.
  claim if succeeds and plan.stretch is not none {
    (before, after) = (lay_out(scheme, plan), lay_out(scheme, result.plan))
    after.days.size == before.days.size and every at, day in before.days {
      every who in 0..2 {
        after.days[at].parents[who].paid
          >= day.parents[who].paid + added_on(day.date, who, result.plan, plan)
      }
    }
  }

  // A level ends with the days that it was to keep, or else with no fewer than it would have had.
  claim if succeeds and plan.stretch is some(asked) {
    (before, after) = (lay_out(scheme, plan).ledger, lay_out(scheme, result.plan).ledger)
    every level, days in asked.keep {
      after.accounts[level].unspent() >= days * 8
        or after.accounts[level].unspent() >= before.accounts[level].unspent()
    }
  }

  // A date gets just what was chosen for it, unless rounding was asked for and something was
  // chosen. Then it may get all of its unpaid leave instead.
  claim if succeeds and plan.stretch is some(asked) {
    chosen = choose(scheme, Situation(plan, asked))
    result.added.size == chosen.size and every at, each in result.added {
      each == chosen[at] or (asked.round_up and each.rounds_up(chosen[at], plan))
    }
  }

  asked = plan.stretch else return Stretched { plan, added: [] }
  var added = choose(scheme, Situation(plan, asked))
  if asked.round_up { added = rounded_up(scheme, plan, asked.keep, added) }
  stretched = with_paid(plan, added)
  check_costs_nothing(scheme, plan, stretched, asked.keep)
  proof pays_what_was_added(lay_out(scheme, plan), lay_out(scheme, stretched), plan, stretched)
  Stretched { plan: stretched, added }
}

// Counts the additions that left some of their date's leave unpaid. With `round_up`, those are the
// dates that rounding tried and left.
pub fn Stretched.partial_count(self) -> Int {
  @added.count(each => @plan.parents[each.who].day(each.date).leave.unpaid > 0)
}

// Rounding takes back nothing that stretching adds without it, and only adds more on the dates that
// stretching chose for that parent.
pub proof fn rounding_keeps_to_chosen_dates(scheme: Scheme, plan: Plan, date: Date, who: Who) {
  require plan.fits_levels(scheme.levels.size) and plan.date_count() <= max_stretched_dates
  require if plan.stretch?.from is some(from) { plan.has_date(from) }
  claim if plan.stretch is some(asked) and Stretched(scheme, plan) returns rounded {
    plain = Plan { ..plan, stretch: Stretch { ..asked, round_up: false } }
    if Stretched(scheme, plain) returns unrounded {
      before = added_on(date, who, unrounded.plan, plain)
      after = added_on(date, who, rounded.plan, plan)
      after == before or 0 < before < after
    }
  }

  if plan.stretch is some(asked) {
    without = Stretch { ..asked, round_up: false }
    plain = Plan { ..plan, stretch: without }
    if Stretched(scheme, plan) returns rounded and Stretched(scheme, plain) returns unrounded {
      // The choice can't tell the two plans apart.
      ends_alike(plain, plan)
      prove identical(Situation(plain, without), Situation(plan, asked))
      prove unrounded.added == choose(scheme, Situation(plan, asked))
      before = added_on(date, who, unrounded.plan, plain)
      after = added_on(date, who, rounded.plan, plan)
      grows_only_if_listed(unrounded.added, rounded.added, plan, date, who, before, after)
    }
  }
}
