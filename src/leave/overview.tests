// Compares the library with the model, on families that have so few days and such early deadlines
// that every limit is often reached.
import random { Rng }
import time { Date }
import ./model { Model }
import ./plan { Leave, Parent, Period, Rota }
import ./samples { on }
import ./scheme { Deadline, Level, NoticeRules, Pay, Together }
import ./units { Kronor, Portion }

fn later(date: Date, days: Int) -> Date {
  date.plus_days(days) else panic("the tests' dates are near")
}

fn random_scheme(edit rng: Rng) -> Scheme {
  Scheme {
    levels: List.filled_by(1 + rng.below(3), level => Level {
      name: "{level}",
      reserved_days_each: rng.below(9),
      shared_days: rng.below(9),
      pay: Pay { daily_minimum: Kronor.units(rng.below(100_000)) },
    }),
    together: Together { days: rng.below(3), before_age_months: 1 + rng.below(2) },
    deadlines: List.filled_by(rng.below(4), _ => {
      Deadline { age_months: 1 + rng.below(5), keep_days: rng.below(25) }
    }),
    notice: NoticeRules { usual: :weeks(3) },
  }
}

fn random_rota<T: Plain>(edit rng: Rng, anchor: Date, random_day: fn(edit Rng) -> T) -> Rota<T> {
  weeks = List.filled_by(1 + rng.below(3), _ => {
    var week = [random_day(edit rng); 7]
    for edit day in week { day = random_day(edit rng) }
    week
  })

  Rota { anchor, weeks }
}

fn random_portion(edit rng: Rng) -> Portion {
  if rng.below(2) == 0 { rng.below(9) } else { 8 * rng.below(2) }
}

fn random_leave(edit rng: Rng, levels: Size) -> Leave {
  paid = random_portion(edit rng)
  Leave { paid, unpaid: rng.below(9 - paid), level: rng.below(levels) }
}

fn random_parent(edit rng: Rng, born: Date, levels: Size) -> Parent {
  var periods = List<Period>(), free_from = born
  for _ in 0..rng.below(5) {
    from = later(free_from, rng.below(2) * rng.below(30))
    to = later(from, rng.below(25))
    periods.push(Period {
      from,
      to,
      leave: random_rota(edit rng, from, each => random_leave(edit each, levels)),
    })

    free_from = later(to, 1)
  }

  anchor = later(born, -rng.below(20))
  Parent {
    name: "",
    employer: "",
    monthly_salary: Kronor.units(rng.below(9_000_000)),
    work: random_rota<Portion>(edit rng, anchor, random_portion),
    days_off: Set.of(List.filled_by(5, _ => later(born, rng.below(90)))),
    periods,
  }
}

fn random_family(seed: u64) -> (Scheme, Plan) {
  var rng = random.new(seed)
  scheme = random_scheme(edit rng)
  born = later(on("2027-12-27"), rng.below(7))  // Some of these days are missing from February.
  first = random_parent(edit rng, born, scheme.levels.size)
  second = random_parent(edit rng, born, scheme.levels.size)
  (scheme, Plan { born, preschool: later(born, 1 + rng.below(100)), parents: [first, second] })
}

test "the days, the gaps and the balance match the model's" (seed: u64) {
  (scheme, plan) = random_family(seed)
  (overview, expected) = (Overview(scheme, plan), Model(scheme, plan))
  expect overview.gaps == expected.gaps
  expect overview.timeline.days.size == expected.paid.size
  for at, day in overview.timeline.days {
    for who, own in day.parents {
      expect own.paid == expected.paid[at][who] and own.worked == expected.worked[at][who]
      expect own.paid + (own.refusal?.amount else 0)
        == model.leave_of(plan.parents[who], day.date).paid
    }
  }

  expect overview.timeline.ledger.together == expected.together
  for level, account in overview.timeline.ledger.accounts {
    expect account.shared.remaining == expected.count(level, none, :remaining)
    expect account.shared.expired == expected.count(level, none, :expired)
    for who, pot in account.reserved {
      expect account.shared_used_by[who] == expected.count(level, none, :used_by(who))
      expect pot.used == expected.count(level, who, :used_by(who))
      expect pot.remaining == expected.count(level, who, :remaining)
      expect pot.expired == expected.count(level, who, :expired)
    }
  }
}

test "the expiries add up to what the model loses by the last deadline" (seed: u64) {
  (scheme, plan) = random_family(seed)
  var expected = Model(scheme, plan)
  for deadline in scheme.deadlines { expected.keep(deadline.keep_days * 8) }
  expiries = Overview(scheme, plan).timeline.expiries
  for level in 0..scheme.levels.size {
    losses = expiries.map(expiry => expiry.losses[level])
    expect losses.sum(loss => loss.shared) == expected.count(level, none, :expired)
    for who in 0..2 {
      expect losses.sum(loss => loss.reserved[who]) == expected.count(level, who, :expired)
    }
  }
}

// Divides, rounding a half up.
fn rounded(amount: Int, divisor: Int) -> Int { (2 * amount + divisor) / (2 * divisor) }

test "each month's income follows from the model's days" (seed: u64) {
  (scheme, plan) = random_family(seed)
  (months, expected) = (Overview(scheme, plan).months, Model(scheme, plan))
  last = later(plan.born, expected.paid.size - 1)
  expect months.map(month => month.month) == plan.born.year_month().through(last.year_month())
  for month in months {
    for who, parent in plan.parents {
      var drawn = 0, benefit = 0, usual = 0, salaried = 0
      for date in month.month.first_day().through(month.month.last_day()) {
        paid = if plan.born <= date <= last {
          expected.paid[time.days_between(plan.born, date)][who]
        } else {
          0
        }

        drawn += paid
        benefit += paid * scheme.levels[model.leave_of(parent, date).level].pay.daily_minimum.units
        usual += model.look_up(parent.work, date)
        salaried += model.salaried(parent, date)
      }

      (shown, salary) = (month.parents[who], parent.monthly_salary.units)
      expect shown.drawn == drawn and shown.benefit.units == rounded(benefit, 8)
      expect shown.salary.units
        == if usual == 0 { salary } else { rounded(salary * salaried, usual) }
    }
  }
}

test "every day away from work is in one notice, which is due in time" (seed: u64) {
  (scheme, plan) = random_family(seed)
  overview = Overview(scheme, plan)
  for day in overview.timeline.days {
    for who, parent in plan.parents {
      if model.salaried(parent, day.date) == model.look_up(parent.work, day.date) { continue }
      covering =
        overview.notices.filter(each => each.who == who and each.from <= day.date <= each.to)
      expect covering is [only] and later(only.due, 21) == only.from
    }
  }
}
