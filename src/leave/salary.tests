import random { Rng }
import ./families { later }
import ./plan { Leave, Period }
import ./samples { daily, full_timer, on }

// Works every day for five weeks, and then has five weeks off.
fn sailor(at_sea_from: Str, take periods: List<Period>) -> Parent {
  weeks = List.filled_by(10, week => [Portion(if week < 5 { 8 } else { 0 }); 7])
  work = Rota { anchor: on(at_sea_from), weeks }
  Parent { ..full_timer(periods), monthly_salary: 40_000, work }
}

fn paid_day(date: Str) -> Period { daily(date, date, Leave { paid: 8 }) }
fn unpaid(from: Str, to: Str) -> Period { daily(from, to, Leave { unpaid: 8 }) }

fn salaries(parent: Parent, months: [Str]) -> List<Kronor> {
  months.map(month => salary_in(on("{month}-01").year_month(), parent))
}

// A sailor who's at sea from February 22 comes home after March 28, and sails again on May 3.
const february_to_may = ["2027-02", "2027-03", "2027-04", "2027-05"]

test "a month between two turns at sea has no salary, if leave took the turn before it" {
  parent = sailor("2027-02-22", [unpaid("2027-02-01", "2027-05-31")])
  expect salaries(parent, february_to_may) == [0, 0, 0, 0]
}

test "a month between two turns at sea has what the turn before it earned" {
  away_afterward = sailor("2027-02-22", [unpaid("2027-03-29", "2027-05-31")])
  expect salaries(away_afterward, february_to_may) == [40_000, 40_000, 40_000, 0]
  away_a_week = sailor("2027-02-22", [unpaid("2027-03-22", "2027-03-28")])
  expect salaries(away_a_week, february_to_may) == [40_000, 30_000, 32_000, 40_000]
}

test "the calendar may begin with a month off" {
  var parent = full_timer([])
  parent.work = Rota { anchor: on("0000-02-07"), weeks: [[8; 7]] }
  parent.work.weeks.grow_by(9, [0; 7])
  expect salary_in(on("0000-01-01").year_month(), parent) == 36_500
}

test "leave on a month's only working day costs that day's share of a whole turn" {
  expect salaries(sailor("2027-06-28", [paid_day("2027-08-01")]), ["2027-07", "2027-08", "2027-09"])
    == [40_000, 38_857.14, 40_000]
}

test "leave in a thin month's turn also counts in its own month" {
  parent = sailor("2027-06-28", [paid_day("2027-07-30"), paid_day("2027-08-01")])
  expect salaries(parent, ["2027-06", "2027-07", "2027-08", "2027-09"])
    == [40_000, 38_709.68, 37_714.29, 40_000]
}

test "a month is only thin if it has less than half of the average working time" {
  // Half of the average is 7 3/4 days in August, and 7 in February.
  expect salaries(sailor("2027-07-05", [paid_day("2027-08-01")]), ["2027-08"]) == [35_000]
  expect salaries(sailor("2027-01-04", [paid_day("2027-02-01")]), ["2027-02"]) == [34_285.71]

  // March has 7 working days too, but more dates.
  expect salaries(sailor("2027-02-01", [paid_day("2027-03-01")]), ["2027-03"]) == [38_857.14]
}

test "a turn is counted whole at either end of the calendar" {
  // January is thin, with work on its first two days.
  var parent = sailor("0000-02-07", [paid_day("0000-01-01")])
  expect salaries(parent, ["0000-01"]) == [38_857.14]

  // With five more weeks off, February has no work.
  parent.work.weeks.grow_by(5, [0; 7])
  parent.work.anchor = on("0000-03-13")
  expect salaries(parent, ["0000-02"]) == [38_857.14]

  expect salaries(sailor("9999-12-27", [paid_day("9999-12-31")]), ["9999-12"]) == [38_857.14]
}

// Up to half a year, with a run of heavy weeks, and the rest off or with only a little work.
fn uneven_work(edit rng: Rng, anchor: Date) -> Rota<Portion> {
  var weeks = List.filled(1 + rng.below(6), [Portion(8); 7])
  weeks.grow_by(rng.below(21), [0; 7])
  for _ in 0..rng.below(7) { weeks[rng.below(weeks.size)][rng.below(7)] = rng.below(9) }
  Rota { anchor, weeks }
}

test "in any month, a day of leave costs at most twice what an average working day earns" (
  seed: u64,
) {
  var rng = random.new(seed), working = full_timer([])
  start = on(each("0000-01-01", "2027-11-01", "9999-09-01"))
  dates = start.through(later(start, 120))
  working.work = uneven_work(edit rng, dates[rng.below(dates.size)])
  turn = working.work.weeks.flat_map(week => week.map(hours => Int(hours)))
  for date in dates.filter(each => working.work.on(each) > 0) {
    away = Parent { ..working, periods: [daily("{date}", "{date}", Leave { unpaid: 8 })] }
    for month in start.year_month().through(later(start, 120).year_month()) {
      working_days = F64(turn.sum() * month.last_day().day) / F64(8 * turn.size)
      days_earnings = F64(working.monthly_salary.units) / working_days
      days_away = F64(working.work.on(date)) / 8.0
      cost = salary_in(month, working) - salary_in(month, away)
      expect F64(cost.units) <= (2.0 * days_earnings * days_away).ceil()
    }
  }
}
