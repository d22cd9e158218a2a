// Random families, which have so few days and such early deadlines that every limit is often
// reached.
import random { Rng }
import time { Date }
import unicode
import ./plan { Leave, Parent, Period, Plan, Rota, Stretch }
import ./samples { on }
import ./scheme { Deadline, Level, NoticePeriod, NoticeRules, Pay, Percent, Scheme, Together }
import ./units { Kronor, Portion }

pub fn later(date: Date, days: Int) -> Date {
  date.plus_days(days) else panic("the tests' dates are near")
}

// The minimum, the percentage and the ceiling each decide the rate for some of the salaries.
fn random_pay(edit rng: Rng) -> Pay {
  var pay = Pay { daily_minimum: Kronor.units(rng.below(100_000)) }
  if rng.below(4) > 0 { pay.percent = Percent.units(rng.below(10_001)) }
  if rng.below(2) > 0 { pay.yearly_ceiling = Kronor.units(rng.below(100_000_000)) }
  pay
}

// One name begins another, and must not be taken for it.
const employers: List<Text> = ["Klang", "Klang AB", "Region Skåne"]

fn random_notice_period(edit rng: Rng) -> NoticePeriod {
  match rng.below(3) {
    0 => :months(rng.below(14))
    1 => :weeks(rng.below(9))
    else => :days(rng.below(40))
  }
}

fn random_notice_rules(edit rng: Rng) -> NoticeRules {
  var rules = NoticeRules { usual: random_notice_period(edit rng) }, names = copy employers
  rng.shuffle(edit names)
  for name in names[..rng.below(names.size + 1)] {
    rules.employers[name] = random_notice_period(edit rng)
  }

  rules
}

fn random_scheme(edit rng: Rng) -> Scheme {
  Scheme {
    levels: List.filled_by(1 + rng.below(3), level => Level {
      name: ["high", "middle", "low"][level],
      reserved_days_each: rng.below(9),
      shared_days: rng.below(9),
      pay: random_pay(edit rng),
    }),
    together: Together { days: rng.below(3), before_age_months: 1 + rng.below(2) },
    deadlines: List.filled_by(rng.below(4), _ => {
      Deadline { age_months: 1 + rng.below(5), keep_days: rng.below(25) }
    }),
    notice: random_notice_rules(edit rng),
  }
}

fn random_rota<T: Plain>(edit rng: Rng, anchor: Date, random_day: fn(edit Rng) -> T) -> Rota<T> {
  weeks = List.filled_by(1 + rng.below(3), _ => {
    var week = [random_day(edit rng); 7]
    for edit day in week { day = random_day(edit rng) }
    week
  })

  Rota { anchor, weeks }
}

fn random_portion(edit rng: Rng) -> Portion {
  if rng.below(2) == 0 { rng.below(9) } else { 8 * rng.below(2) }
}

fn random_leave(edit rng: Rng, levels: Size) -> Leave {
  paid = random_portion(edit rng)
  Leave { paid, unpaid: rng.below(9 - paid), level: rng.below(levels) }
}

fn random_dates(edit rng: Rng, born: Date) -> Set<Date> {
  var dates = Set<Date>()
  for _ in 0..rng.below(5) {
    first = later(born, rng.below(90))
    dates.extend(first.through(later(first, rng.below(3))))
  }

  dates
}

fn random_parent(edit rng: Rng, name: Str, born: Date, levels: Size) -> Parent {
  var periods = List<Period>(), free_from = born
  for _ in 0..rng.below(5) {
    from = later(free_from, rng.below(2) * rng.below(30))
    to = later(from, rng.below(25))
    periods.push(Period {
      from,
      to,
      leave: random_rota(edit rng, from, each => random_leave(edit each, levels)),
    })

    free_from = later(to, 1)
  }

  anchor = if rng.below(4) == 0 { born } else { later(born, rng.below(41) - 20) }
  employer = employers[rng.below(employers.size)]
  Parent {
    name,
    employer: if rng.below(2) == 0 { employer } else { unicode.upper(employer) },
    monthly_salary: Kronor.units(rng.below(9_000_000)),
    work: random_rota<Portion>(edit rng, anchor, random_portion),
    days_off: random_dates(edit rng, born),
    periods,
  }
}

pub fn random_family(seed: u64) -> (Scheme, Plan) {
  var rng = random.new(seed)
  scheme = random_scheme(edit rng)
  born = later(on("2027-12-27"), rng.below(7))  // Some of these days are missing from February.
  var first = random_parent(edit rng, "Elin", born, scheme.levels.size)
  var second = random_parent(edit rng, "Jonas", born, scheme.levels.size)
  holidays = random_dates(edit rng, born)
  first.holidays = holidays
  second.holidays = holidays
  if rng.below(10) == 0 { second.work.weeks = [[0; 7]] }
  preschool = later(born, 1 + rng.below(100))
  if rng.below(4) == 0 { first.work.weeks.grow_by(7, [0; 7]) }   // A whole month may have no work.
  if rng.below(3) == 0 { second.work.weeks.grow_by(5, [0; 7]) }  // Or only a little.
  (scheme, Plan { born, preschool, parents: [first, second] })
}

// The same family, asking for a stretch. Levels often pay alike or nothing, which makes ties, and a
// month's income is often just enough or nearly so.
pub fn random_stretching_family(seed: u64) -> (Scheme, Plan) {
  (drawn_scheme, drawn_plan) = random_family(seed)
  var scheme = drawn_scheme, plan = drawn_plan, rng = random.new(~seed), stretch = Stretch {}
  for at, edit level in scheme.levels {
    if rng.below(2) == 0 {
      level.pay = Pay { daily_minimum: Kronor.units(40_000 * rng.below(3)) }
    }

    if rng.below(2) == 0 { stretch.keep[at] = rng.below(12) }
  }

  if rng.below(3) == 0 {
    for edit parent in plan.parents { parent.monthly_salary = 0 }
  }

  if rng.below(2) == 0 {
    fifties = plan.parents.sum(parent => parent.monthly_salary.units) / 5_000 + 100
    stretch.monthly_income = Kronor.units(5_000 * rng.below(fifties))
  }

  if rng.below(3) == 0 {
    stretch.from = later(plan.born, rng.below(plan.date_count()))
  }

  stretch.round_up = rng.below(2) == 0
  plan.stretch = stretch
  (scheme, plan)
}
