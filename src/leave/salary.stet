// Works out how much of a month's salary a parent keeps during leave.
part proofs/salary

import time { Date, YearMonth }
import ./plan { Parent, Rota }
import ./units { Amount, Eighths, Kronor, Portion }

// The salary shrinks by the share that leave takes of the working time that earns it. It's for the
// whole month, even if the plan begins or ends partway through.
internal fn salary_in(month: YearMonth, parent: Parent) -> Kronor {
  claim result.units == work_that_earns(month, parent.work).earnings_of(parent)

  WorkingTime { dates, usual } = work_that_earns(month, parent.work)
  salaried: Eighths = usual - dates.sum(date => taken_on(date, parent))
  share_of(parent.monthly_salary, salaried, usual)
}

// A run of dates, and the work that the pattern has in it.
data WorkingTime { dates: List<Date>, usual: Eighths }

// A month's salary is usually earned by its own work. But a month with little or no work is largely
// time off that earlier work has earned, as at sea, so it goes by a whole turn of the pattern.
fn work_that_earns(month: YearMonth, work: Rota<Portion>) -> WorkingTime {
  claim are_consecutive(result.dates)

  dates = month.first_day().through(month.last_day())
  own = WorkingTime { dates, usual: dates.sum(date => Int(work.on(date))) }

  // With no work, the turn ends on the day before the month begins.
  if own.usual == 0 {
    eve = month.first_day().plus_days(-1) else return own
    return turn_ending(eve, work)
  }

  // A thin month's turn ends on its own last day, so that it takes in the month's few working days.
  if own.is_thin(work) { turn_ending(month.last_day(), work) } else { own }
}

// Says whether it has less than half of the pattern's average for that many dates.
fn WorkingTime.is_thin(self, work: Rota<Portion>) -> Bool {
  2 * @usual * dates_per_turn(work) < work_per_turn(work) * @dates.size
}

// A turn may begin before the calendar does. That part has no dates to take leave on, but its work
// still counts, or the few days after it would stand for a whole salary.
fn turn_ending(last: Date, work: Rota<Portion>) -> WorkingTime {
  first = last.plus_days(1 - dates_per_turn(work)) else Date { year: 0, month: 1, day: 1 }
  WorkingTime { dates: first.through(last), usual: work_per_turn(work) }
}

fn dates_per_turn(work: Rota<Portion>) -> Int { 7 * work.weeks.size }

fn work_per_turn(work: Rota<Portion>) -> Eighths {
  work.weeks.sum(week => week.sum(hours => Int(hours)))
}

// The working time that leave takes.
fn taken_on(date: Date, parent: Parent) -> Int {
  day = parent.day(date)
  day.usual - day.salaried
}

fn share_of(salary: Amount, salaried: Eighths, usual: Eighths) -> Kronor {
  claim result.units == share(salary.units, salaried, usual)

  if usual == 0 { return salary }  // There's no work for leave to take.
  salary.mul_div(salaried, usual, :half_up) else panic("leave never adds to a salary")
}

// In any month, the work that leave takes on one date costs at most twice what that much work earns
// on average, and an öre of rounding. That holds whatever leave there is on other dates.
pub proof fn leave_costs_at_most_double(
  month: YearMonth,
  date: Date,
  without: Parent,
  away: Parent,
) {
  require away.work == without.work and away.monthly_salary == without.monthly_salary
  require every other: Date { other == date or away.day(other) == without.day(other) }
  require away.day(date).salaried < without.day(date).salaried

  spec taken = without.day(date).salaried - away.day(date).salaried

  // On average, the pattern has `work / turn` eighths of work in as many dates as the month has.
  spec work = away.work.weeks.sum(week => week.sum(hours => Int(hours))) * month.last_day().day
  spec turn = 7 * away.work.weeks.size
  claim if salary_in(month, without) returns before and salary_in(month, away) returns after {
    (before.units - after.units - 1) * work <= 2 * taken * away.monthly_salary.units * turn
  } by {
    prove work == work_per_turn(away.work) * month.last_day().day
    earning = work_that_earns(month, away.work)
    has_half_the_average(month, away.work)
    takes_once(earning.dates, without, away, date)
    if earning.usual > 0 {
      (kept, left) = (earning.left_for(without), earning.left_for(away))
      shares_differ(away.monthly_salary.units, earning.usual, kept, left, taken, work, turn)
    }
  }
}
