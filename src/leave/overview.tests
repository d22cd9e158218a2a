// Tests the whole library on random families. Most tests compare it with the model. Those of
// vacation and stretching compare two of its own answers, and the last checks that the families are
// varied enough.
import random
import ./families { later, random_family, random_stretching_family }
import ./model { Model }
import ./plan { Leave, Period }
import ./stretch_model { remaining }

test "the days, the gaps and the balance match the model's" (seed: u64) {
  (scheme, plan) = random_family(seed)
  (overview, expected) = (Overview(scheme, plan), Model(scheme, plan))
  expect overview.gaps == expected.gaps
  expect overview.timeline.days.size == expected.paid.size
  for at, day in overview.timeline.days {
    for who, own in day.parents {
      expect own.paid == expected.paid[at][who] and own.worked == expected.worked[at][who]
      expect own.paid + (own.refusal?.amount else 0)
        == model.leave_of(plan.parents[who], day.date).paid
      expect own.refusal?.reason == expected.reasons[at][who]
    }
  }

  expect overview.timeline.ledger.together == expected.together
  for level, account in overview.timeline.ledger.accounts {
    expect account.shared.remaining == expected.count(level, none, :remaining)
    expect account.shared.expired == expected.count(level, none, :expired)
    for who, pot in account.reserved {
      expect account.shared_used_by[who] == expected.count(level, none, :used_by(who))
      expect pot.used == expected.count(level, who, :used_by(who))
      expect pot.remaining == expected.count(level, who, :remaining)
      expect pot.expired == expected.count(level, who, :expired)
    }
  }
}

test "each deadline takes what the model's does, on the same date" (seed: u64) {
  (scheme, plan) = random_family(seed)
  expect Overview(scheme, plan).timeline.expiries == Model(scheme, plan).expiries
}

test "each month's income follows from the model's days" (seed: u64) {
  (scheme, plan) = random_family(seed)
  expect Overview(scheme, plan).months == Model(scheme, plan).months(scheme, plan)
}

test "every day away from work is in one notice, which is due in time" (seed: u64) {
  (scheme, plan) = random_family(seed)
  overview = Overview(scheme, plan)
  for day in overview.timeline.days {
    for who, parent in plan.parents {
      if not model.is_away(parent, day.date) { continue }
      covering =
        overview.notices.filter(each => each.who == who and each.from <= day.date <= each.to)
      ahead = model.period_of(scheme.notice, parent)
      expect covering is [only] and only.due == model.count_back(only.from, ahead)
    }
  }
}

test "the notices match the model's" (seed: u64) {
  (scheme, plan) = random_family(seed)
  expect Overview(scheme, plan).notices == model.notices(scheme.notice, plan)
}

// What parents would get by cutting their periods around it, so this doesn't rest on the model.
test "vacation is time at home with no leave, and never lowers a month's salary" (seed: u64) {
  (scheme, without) = random_family(seed)
  var plan = copy without, rng = random.new(seed)
  for edit parent in plan.parents {
    first = later(without.born, rng.below(90) - 10)
    parent.days_off.extend(first.through(later(first, rng.below(45))))
  }

  var cut = copy plan
  for edit parent in cut.parents {
    vacation = replace(edit parent.days_off, Set())
    parent.holidays.add_all(vacation)
    parent.periods = parent.periods.flat_map(period => period.from.through(period.to).map(date => {
      var single = Period { from: date, to: date, leave: period.leave }
      if vacation.has(date) { single.leave.weeks = [[Leave {}; 7]] }
      single
    }))
  }

  (overview, expected) = (Overview(scheme, plan), Overview(scheme, cut))
  expect overview.months == expected.months
  expect overview.timeline == expected.timeline
  expect overview.gaps == expected.gaps

  before = Overview(scheme, without)
  expect overview.timeline.days.size == before.timeline.days.size
  for at, month in overview.months {
    for who, own in month.parents { expect own.salary >= before.months[at].parents[who].salary }
  }
}

test "stretching costs no leave and no kept days, and changes no salary, gap or notice" (
  seed: u64,
) {
  (scheme, plan) = random_stretching_family(seed)
  (before, after) = (Overview(scheme, Plan { ..plan, stretch: none }), Overview(scheme, plan))
  (some(asked), some(stretched)) = (plan.stretch, after.stretched) else panic("it has a stretch")
  expect Overview(scheme, stretched.plan) == Overview { ..after, stretched: none }
  expect after.gaps == before.gaps and after.notices == before.notices
  for at, month in after.months {
    for who, own in month.parents { expect own.salary == before.months[at].parents[who].salary }
  }

  for at, day in after.timeline.days {
    for who, own in day.parents {
      was = before.timeline.days[at].parents[who]
      expect own.paid >= was.paid and (own.refusal?.amount else 0) <= (was.refusal?.amount else 0)
    }
  }

  for level, days in asked.keep {
    expect remaining(after.timeline, level) >= min(remaining(before.timeline, level), days * 8)
  }
}

// The comparisons say nothing of a case that the families stop reaching.
test "the random families reach the cases that the rules tell apart" {
  var reached = Set<Text>()
  for seed in 0..60 {
    (scheme, plan) = random_family(u64(seed))
    overview = Overview(scheme, plan)
    for day in overview.timeline.days {
      for own in day.parents {
        if own.refusal is some(refusal) { reached.add(refusal.reason.name) }
        if own.refusal is not none and own.paid > 0 { reached.add("paid in part") }
      }
    }

    for expiry in overview.timeline.expiries {
      for loss in expiry.losses {
        if loss.shared > 0 or loss.reserved[0] == loss.reserved[1] { continue }
        is_forecast = expiry.cutoff.date > plan.last_day()
        reached.add(if is_forecast { "uneven forecast" } else { "uneven loss" })
      }
    }

    for month in overview.months {
      dates = month.month.first_day().through(month.month.last_day())
      for who, parent in plan.parents {
        if month.parents[who].salary == parent.monthly_salary { continue }
        if dates.all(date => parent.work.on(date) == 0) {
          reached.add("lean month off")
        } else if model.is_thin(month.month, parent) {
          reached.add("lean thin month")
        }
      }
    }

    first = plan.parents[0]
    for period in first.periods {
      for date in period.from.through(period.to).filter(each => period.leave.on(each).paid > 0) {
        if first.days_off.has(date) { reached.add("vacation in leave") }
        if first.holidays.has(date) and not first.days_off.has(date) {
          reached.add("holiday in leave")
        }
      }
    }

    if overview.gaps.any(gap => gap.amount < 8) { reached.add("partial gap") }
    for notice in overview.notices {
      if notice.ahead != scheme.notice.usual { reached.add("listed employer") }
      if not notice.is_employer_listed and not scheme.notice.employers.is_empty() {
        reached.add("unlisted employer")
      }

      if notice.ahead is :months(_) and notice.due.day < notice.from.day {
        reached.add("short month")
      }
    }
  }

  expect reached.keys().sorted() == [
    "holiday in leave",
    "lean month off",
    "lean thin month",
    "listed employer",
    "no_days_left",
    "no_days_together_left",
    "paid in part",
    "partial gap",
    "short month",
    "too_old_for_together",
    "uneven forecast",
    "uneven loss",
    "unlisted employer",
    "vacation in leave",
  ]
}
