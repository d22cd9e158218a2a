import random
import ./families { later }
import ./plan { Leave, Rota }
import ./samples { daily, family, on, small_scheme }
import ./units { Portion }

fn months_of(plan: Plan) -> List<Month> {
  by_month(small_scheme().levels, plan, timeline.lay_out(small_scheme(), plan).days)
}

test "the daily rate follows the salary, between the minimum and the ceiling" {
  [income, flat] = small_scheme().levels else panic("the scheme has two levels")
  expect daily_rate(income.pay, 0) == 250
  expect daily_rate(income.pay, 36_500) == 931.20
  expect daily_rate(income.pay, 80_000) == 1258.61
  expect daily_rate(flat.pay, 80_000) == 180
  expect daily_rate(Pay { percent: 100 }, 1_000_000_000_000) == 32_876_712_328.77
}

test "a daily rate's half öre is rounded up" {
  expect daily_rate(Pay { percent: 50, yearly_ceiling: 365_003.65 }, 80_000) == 500.01
}

test "a month has the benefit for paid leave, and loses salary for all leave" {
  week = daily("2027-02-01", "2027-02-07", Leave { paid: 3, unpaid: 5 })
  saturday = daily("2027-02-13", "2027-02-13", Leave { paid: 8, level: 1 })
  months = months_of(family([week], [saturday]))
  expect months.size == 1
  expect months[0].parents[0] == Income { drawn: 21, benefit: 2444.40, salary: 27_375 }
  expect months[0].parents[1] == Income { drawn: 8, benefit: 180, salary: 36_500 }
  expect months[0].total() == 66_499.40
}

test "leave that's refused pays nothing, and nor does a holiday during leave" {
  var plan = family([daily("2027-02-01", "2027-02-28", Leave { paid: 8 })], [])
  plan.parents[0].holidays.add(on("2027-02-24"))
  expect months_of(plan)[0].parents[0] == Income { drawn: 56, benefit: 6518.40, salary: 0 }
}

test "a month that the plan only touches has its whole salary" {
  months = months_of(family([], [], preschool: "2027-03-02"))
  expect months.map(month => month.total()) == [73_000, 73_000]
}

// A pattern may be half a year long, with work in only one of its weeks.
test "leave that always takes the same share of work takes that share of every salary" (
  seed: u64,
  taken: Portion,
) {
  var rng = random.new(seed)
  var week: [Portion; 7] = [0; 7]
  for _ in 0..=rng.below(7) { week[rng.below(7)] = 8 }
  var weeks = List.filled(1 + rng.below(6), week)
  weeks.grow_by(rng.below(21), [0; 7])

  var plan = family([daily("2027-02-01", "2028-07-31", Leave { unpaid: taken })], [])
  plan.parents[0].work = Rota { anchor: later(plan.born, rng.below(365)), weeks }

  // After seven months, the leave has lasted for a whole turn of the pattern.
  share = Kronor.units(3_650_000 / 8 * (8 - taken))
  for month in months_of(plan)[7..] { expect month.parents[0].salary == share }
}
