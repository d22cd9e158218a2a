import random { Rng }
import ./families { later }
import ./plan { Leave, Rota }
import ./samples { daily, family, full_timer, on, small_scheme }
import ./units { Portion }

fn months_of(plan: Plan) -> List<Month> {
  by_month(small_scheme().levels, plan, timeline.lay_out(small_scheme(), plan).days)
}

test "the daily rate follows the salary, between the minimum and the ceiling" {
  [income, flat] = small_scheme().levels else panic("the scheme has two levels")
  expect daily_rate(income.pay, 0) == 250
  expect daily_rate(income.pay, 36_500) == 931.20
  expect daily_rate(income.pay, 80_000) == 1258.61
  expect daily_rate(flat.pay, 80_000) == 180
  expect daily_rate(Pay { percent: 100 }, 1_000_000_000_000) == 32_876_712_328.77
}

test "a daily rate's half öre is rounded up" {
  expect daily_rate(Pay { percent: 50, yearly_ceiling: 365_003.65 }, 80_000) == 500.01
}

test "a month has the benefit for paid leave, and loses salary for all leave" {
  week = daily("2027-02-01", "2027-02-07", Leave { paid: 3, unpaid: 5 })
  saturday = daily("2027-02-13", "2027-02-13", Leave { paid: 8, level: 1 })
  months = months_of(family([week], [saturday]))
  expect months.size == 1
  expect months[0].parents[0] == Income { drawn: 21, benefit: 2444.40, salary: 27_375 }
  expect months[0].parents[1] == Income { drawn: 8, benefit: 180, salary: 36_500 }
  expect months[0].total() == 66_499.40
}

test "leave that's refused pays nothing, and nor does a holiday during leave" {
  var plan = family([daily("2027-02-01", "2027-02-28", Leave { paid: 8 })], [])
  plan.parents[0].holidays.add(on("2027-02-24"))
  expect months_of(plan)[0].parents[0] == Income { drawn: 56, benefit: 6518.40, salary: 0 }
}

test "a month that the plan only touches has its whole salary" {
  months = months_of(family([], [], preschool: "2027-03-02"))
  expect months.map(month => month.total()) == [73_000, 73_000]
}

fn five_weeks_on_and_off(from: Str) -> Rota<Portion> {
  weeks = List.filled_by(10, week => [Portion(if week < 5 { 8 } else { 0 }); 7])
  Rota { anchor: on(from), weeks }
}

// Returns the salaries from February to May of a parent who works five weeks and then has five off.
// One turn at sea is from February 22 to March 28, and the next begins on May 3.
fn salaries_at_sea(leave_from: Str, leave_to: Str) -> List<Kronor> {
  var plan = family([daily(leave_from, leave_to, Leave { unpaid: 8 })], [], preschool: "2027-06-01")
  plan.parents[0].work = five_weeks_on_and_off("2027-02-22")
  months_of(plan).map(month => month.parents[0].salary)
}

test "a month between two turns at sea has no salary, if leave took the turn before it" {
  expect salaries_at_sea("2027-02-01", "2027-05-31") == [0, 0, 0, 0]
}

test "a month between two turns at sea has what the turn before it earned" {
  expect salaries_at_sea("2027-03-29", "2027-05-31") == [36_500, 36_500, 36_500, 0]
  expect salaries_at_sea("2027-03-22", "2027-03-28") == [36_500, 27_375, 29_200, 36_500]
}

test "the calendar may begin with a month off" {
  var parent = full_timer([])
  parent.work = Rota { anchor: on("0000-02-07"), weeks: [[8; 7]] }
  parent.work.weeks.grow_by(9, [0; 7])
  expect salary_in(on("0000-01-01").year_month(), parent) == 36_500
}

fn sailor(at_sea_from: Str, days_away: [Str]) -> Parent {
  Parent {
    ..full_timer(days_away.map(date => daily(date, date, Leave { paid: 8 }))),
    monthly_salary: 40_000,
    work: five_weeks_on_and_off(at_sea_from),
  }
}

fn salaries(parent: Parent, months: [Str]) -> List<Kronor> {
  months.map(month => salary_in(on("{month}-01").year_month(), parent))
}

test "leave on a month's only working day costs that day's share of a whole turn" {
  expect salaries(sailor("2027-06-28", ["2027-08-01"]), ["2027-07", "2027-08", "2027-09"])
    == [40_000, 38_857.14, 40_000]
}

test "leave in a thin month's turn also counts in its own month" {
  parent = sailor("2027-06-28", ["2027-07-30", "2027-08-01"])
  expect salaries(parent, ["2027-06", "2027-07", "2027-08", "2027-09"])
    == [40_000, 38_709.68, 37_714.29, 40_000]
}

test "a month is only thin if it has less than half of the average working time" {
  // Half of the average is 7 3/4 days in August, and 7 in February.
  expect salaries(sailor("2027-07-05", ["2027-08-01"]), ["2027-08"]) == [35_000]
  expect salaries(sailor("2027-01-04", ["2027-02-01"]), ["2027-02"]) == [34_285.71]

  // March has 7 working days too, but more dates.
  expect salaries(sailor("2027-02-01", ["2027-03-01"]), ["2027-03"]) == [38_857.14]
}

test "a turn is counted whole at either end of the calendar" {
  // January is thin, with work on its first two days.
  var parent = sailor("0000-02-07", ["0000-01-01"])
  expect salaries(parent, ["0000-01"]) == [38_857.14]

  // With five more weeks off, February has no work.
  parent.work.weeks.grow_by(5, [0; 7])
  parent.work.anchor = on("0000-03-13")
  expect salaries(parent, ["0000-02"]) == [38_857.14]

  expect salaries(sailor("9999-12-27", ["9999-12-31"]), ["9999-12"]) == [38_857.14]
}

// A pattern may be half a year long, with work in only one of its weeks.
test "leave that always takes the same share of work takes that share of every salary" (
  seed: u64,
  taken: Portion,
) {
  var rng = random.new(seed)
  var week: [Portion; 7] = [0; 7]
  for _ in 0..=rng.below(7) { week[rng.below(7)] = 8 }
  var weeks = List.filled(1 + rng.below(6), week)
  weeks.grow_by(rng.below(21), [0; 7])

  var plan = family([daily("2027-02-01", "2028-07-31", Leave { unpaid: taken })], [])
  plan.parents[0].work = Rota { anchor: later(plan.born, rng.below(365)), weeks }

  // After seven months, the leave has lasted for a whole turn of the pattern.
  share = Kronor.units(3_650_000 / 8 * (8 - taken))
  for month in months_of(plan)[7..] { expect month.parents[0].salary == share }
}

// Up to half a year, with a run of heavy weeks, and the rest off or with only a little work.
fn uneven_work(edit rng: Rng, anchor: Date) -> Rota<Portion> {
  var weeks = List.filled(1 + rng.below(6), [Portion(8); 7])
  weeks.grow_by(rng.below(21), [0; 7])
  for _ in 0..rng.below(7) { weeks[rng.below(weeks.size)][rng.below(7)] = rng.below(9) }
  Rota { anchor, weeks }
}

test "in any month, a day of leave costs at most twice what an average working day earns" (
  seed: u64,
) {
  var rng = random.new(seed), working = full_timer([])
  start = on(each("0000-01-01", "2027-11-01", "9999-09-01"))
  dates = start.through(later(start, 120))
  working.work = uneven_work(edit rng, dates[rng.below(dates.size)])
  turn = working.work.weeks.flat_map(week => week.map(hours => Int(hours)))
  for date in dates.filter(each => working.work.on(each) > 0) {
    away = Parent { ..working, periods: [daily("{date}", "{date}", Leave { unpaid: 8 })] }
    for month in start.year_month().through(later(start, 120).year_month()) {
      working_days = F64(turn.sum() * month.last_day().day) / F64(8 * turn.size)
      days_earnings = F64(working.monthly_salary.units) / working_days
      days_away = F64(working.work.on(date)) / 8.0
      cost = salary_in(month, working) - salary_in(month, away)
      expect F64(cost.units) <= (2.0 * days_earnings * days_away).ceil()
    }
  }
}
