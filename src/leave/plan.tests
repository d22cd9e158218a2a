import random
import ./families { later, random_family }
import ./samples { daily, family, full_timer, on }

test "weeks take turns from the anchor's Monday, in both directions" {
  rota = Rota<Int> { anchor: on("2026-12-30"), weeks: [[1, 2, 3, 4, 5, 6, 7], [8; 7], [9; 7]] }
  expect rota.on(on("2026-12-27")) == 9
  expect rota.on(on("2026-12-28")) == 1
  expect rota.on(on("2027-01-03")) == 7
  expect rota.on(on("2027-01-04")) == 8
  expect rota.on(on("2027-01-19")) == 2
}

test "a period includes both of its ends" {
  parent = full_timer([
    daily("2027-02-02", "2027-02-03", Leave { paid: 2, unpaid: 3 }),
    daily("2027-02-04", "2027-02-04", Leave { paid: 8 }),
  ])
  week = on("2027-02-01").through(on("2027-02-07"))
  expect week.map(date => parent.day(date).worked) == [8, 3, 3, 0, 8, 0, 0]
}

test "leave fills a part-timer's free hours before it takes any work away" {
  var parent = full_timer([daily("2027-02-01", "2027-02-02", Leave { paid: 4 })])
  parent.work.weeks[0] = [4, 6, 0, 0, 0, 0, 0]
  expect parent.day(on("2027-02-01")).worked == 4
  expect parent.day(on("2027-02-02")).worked == 4
}

test "a holiday or a day off is salaried but not worked" {
  var parent = full_timer([])
  parent.days_off.add(on("2027-03-25"))
  parent.holidays.add(on("2027-03-26"))
  expect parent.day(on(each("2027-03-25", "2027-03-26")))
    is PlannedDay { salaried: 8, worked: 0, .. }
}

test "a period's weeks keep taking turns through a vacation, and it gets no longer" {
  var period = daily("2027-02-01", "2027-02-28", Leave { paid: 8 })
  period.leave.weeks.push([Leave { paid: 4 }; 7])
  var parent = full_timer([period])
  parent.days_off.extend(on("2027-02-08").through(on("2027-02-14")))
  mondays = on("2027-02-01").through(on("2027-03-01")).filter(date => date.weekday() == 1)
  expect mondays.map(date => Int(parent.day(date).leave.paid)) == [8, 0, 8, 4, 0]
}

test "a plan runs until preschool, or until the last leave" {
  summer = daily("2027-07-01", "2027-07-31", Leave { paid: 8 })
  expect family([], []).last_day() == on("2027-02-28")
  expect family([], [summer]).last_day() == on("2027-07-31")
}

test "a plan fits a scheme only if that has every level that it names" {
  first = daily("2027-02-01", "2027-02-07", Leave { paid: 8 })
  var second = daily("2027-02-08", "2027-02-21", Leave { paid: 8 })
  second.leave.weeks.push([Leave {}; 7])
  second.leave.weeks[1][6].level = 2
  plan = family([first], [first, second])
  expect plan.fits_levels(3) and not plan.fits_levels(2)

  keeping = Plan { ..plan, stretch: Stretch { keep: Map.of_pairs([(3, 1)]) } }
  expect keeping.fits_levels(4) and not keeping.fits_levels(3)
}

test "taking unpaid leave paid changes that much of that date, and nothing else" (seed: u64) {
  (_, plan) = random_family(seed)
  var parent = copy plan.parents[0], rng = random.new(seed), added = Map<Date, Portion>()

  // In a plan that's built in code, a period's weeks can take turns from any date.
  for edit period in parent.periods { period.leave.anchor = later(period.from, rng.below(41) - 20) }

  dates = later(plan.born, -7).through(later(plan.last_day(), 7))
  for date in dates {
    if rng.below(2) == 0 { added[date] = rng.below(parent.day(date).leave.unpaid + 1) }
  }

  changed = parent.with_paid(added)
  expect changed.periods.map(period => (period.from, period.to))
    == parent.periods.map(period => (period.from, period.to))
  for date in dates {
    (was, amount) = (parent.day(date), added.get(date) else 0)
    leave = Leave { ..was.leave, paid: was.leave.paid + amount, unpaid: was.leave.unpaid - amount }
    expect changed.day(date) == PlannedDay { ..was, leave }
  }
}

test "leave can be taken paid in the calendar's first and last weeks" {
  date = each("0000-01-01", "9999-12-31")
  parent = full_timer([daily(date, date, Leave { unpaid: 8 })])
  expect parent.with_paid(Map.of_pairs([(on(date), Portion(3))])).day(on(date)).leave
    == Leave { paid: 3, unpaid: 5 }
}
