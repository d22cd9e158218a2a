// Works out each calendar month's salary and benefit, before tax.
import time { YearMonth }
import ./plan { Parent, Plan }
import ./scheme { Level, Pay }
import ./timeline { Day }
import ./units { Amount, Eighths, Kronor, Who, full_day }

pub data Month { month: YearMonth, parents: [Income; 2] }
pub data Income { drawn: Eighths, benefit: Kronor, salary: Kronor }

pub fn Month.total(self) -> Kronor { @parents.sum(income => income.benefit + income.salary) }

pub fn by_month(levels: [Level], plan: Plan, days: [Day]) -> List<Month> {
  days.chunks_by(day => day.date.year_month()).map(run => Month {
    month: run[0].date.year_month(),
    parents: [income_of(0, levels, plan, run), income_of(1, levels, plan, run)],
  })
}

// `days` are all in one month. The benefit is rounded once, after they've been added up.
fn income_of(who: Who, levels: [Level], plan: Plan, days: [Day]) -> Income {
  parent = plan.parents[who]
  var drawn = 0, eightfold_benefit: Kronor = 0
  for day in days {
    own = day.parents[who]
    drawn += own.paid
    eightfold_benefit += daily_rate(levels[own.level].pay, parent.monthly_salary) * own.paid
  }

  Income {
    drawn,
    benefit: eightfold_benefit.div(full_day, :half_up),
    salary: salary_in(days[0].date.year_month(), parent),
  }
}

// What a whole day pays, to the nearest öre.
pub fn daily_rate(pay: Pay, monthly_salary: Amount) -> Kronor {
  yearly: Kronor = monthly_salary * 12
  insured: Kronor = if pay.yearly_ceiling is some(ceiling) { min(yearly, ceiling) } else { yearly }

  // A percentage's units are hundredths of a percent.
  rate = insured.mul_div(pay.percent.units, 10_000 * 365, :half_up)
    else panic("a day pays less than a year")
  max(rate, pay.daily_minimum)
}

// The salary shrinks by the share of the month's working time that leave takes. It's for the whole
// month, even if the plan begins or ends partway through.
fn salary_in(month: YearMonth, parent: Parent) -> Kronor {
  days = month.first_day().through(month.last_day()).map(date => parent.day(date))
  usual = days.sum(day => Int(day.usual))
  salaried = days.sum(day => Int(day.salaried))
  salary: Kronor = parent.monthly_salary
  if usual == 0 { return salary }
  salary.mul_div(salaried, usual, :half_up) else panic("leave never adds to a salary")
}
