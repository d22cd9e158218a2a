// Works out each calendar month's salary and benefit, before tax.
import time { Date, YearMonth }
import ./plan { Parent, Plan, Rota }
import ./scheme { Level, Pay }
import ./timeline { Day }
import ./units { Amount, Eighths, Kronor, Portion, Who, full_day }

pub data Month { month: YearMonth, parents: [Income; 2] }
pub data Income { drawn: Eighths, benefit: Kronor, salary: Kronor }

pub fn Month.total(self) -> Kronor { @parents.sum(income => income.benefit + income.salary) }

pub fn by_month(levels: [Level], plan: Plan, days: [Day]) -> List<Month> {
  days.chunks_by(day => day.date.year_month()).map(run => Month {
    month: run[0].date.year_month(),
    parents: [income_of(0, levels, plan, run), income_of(1, levels, plan, run)],
  })
}

// `days` are all in one month.
fn income_of(who: Who, levels: [Level], plan: Plan, days: [Day]) -> Income {
  parent = plan.parents[who]
  payments = days.map(day => {
    own = day.parents[who]
    Payment { rate: daily_rate(levels[own.level].pay, parent.monthly_salary), amount: own.paid }
  })

  Income {
    drawn: payments.sum(payment => Int(payment.amount)),
    benefit: benefit_for(payments),
    salary: salary_in(days[0].date.year_month(), parent),
  }
}

// A part of a day that's paid, and what a whole one pays.
internal data Payment { rate: Kronor, amount: Portion }

// One parent's benefit for a month is rounded once, after its days have been added up.
internal fn benefit_for(payments: [Payment]) -> Kronor {
  payments.sum(payment => payment.rate * payment.amount).div(full_day, :half_up)
}

// What a whole day pays, to the nearest öre.
pub fn daily_rate(pay: Pay, monthly_salary: Amount) -> Kronor {
  yearly: Kronor = monthly_salary * 12
  insured: Kronor = if pay.yearly_ceiling is some(ceiling) { min(yearly, ceiling) } else { yearly }

  // A percentage's units are hundredths of a percent.
  rate = insured.mul_div(pay.percent.units, 10_000 * 365, :half_up)
    else panic("a day pays less than a year")
  max(rate, pay.daily_minimum)
}

// The salary shrinks by the share that leave takes of the working time that earns it. It's for the
// whole month, even if the plan begins or ends partway through.
internal fn salary_in(month: YearMonth, parent: Parent) -> Kronor {
  days = dates_that_earn(month, parent.work).map(date => parent.day(date))
  usual = days.sum(day => Int(day.usual))
  salaried = days.sum(day => Int(day.salaried))
  salary: Kronor = parent.monthly_salary
  if usual == 0 { return salary }  // They have never had any work for leave to take.
  salary.mul_div(salaried, usual, :half_up) else panic("leave never adds to a salary")
}

// A month with no working time is time off that earlier work has earned, as at sea. So it follows
// the whole turn of the pattern that leads up to it, as far back as the calendar goes.
fn dates_that_earn(month: YearMonth, work: Rota<Portion>) -> List<Date> {
  first = month.first_day()
  own = first.through(month.last_day())
  if own.any(date => work.on(date) > 0) { return own }
  days_back = List.filled_by(7 * work.weeks.size, at => at + 1)
  days_back.filter_map(count => first.plus_days(-count))
}
