// Works out each calendar month's income before tax: its benefit here, and its salary in
// salary.stet.
import time { YearMonth }
import ./plan { Plan }
import ./salary { salary_in }
import ./scheme { Level, Pay }
import ./timeline { Day }
import ./units { Amount, Eighths, Kronor, Portion, Who, full_day }

pub data Month { month: YearMonth, parents: [Income; 2] }
pub data Income { drawn: Eighths, benefit: Kronor, salary: Kronor }

pub fn Month.total(self) -> Kronor { @parents.sum(income => income.benefit + income.salary) }

pub fn by_month(levels: [Level], plan: Plan, days: [Day]) -> List<Month> {
  days.chunks_by(day => day.date.year_month()).map(run => Month {
    month: run[0].date.year_month(),
    parents: [income_of(0, levels, plan, run), income_of(1, levels, plan, run)],
  })
}

// `days` are all in one month.
fn income_of(who: Who, levels: [Level], plan: Plan, days: [Day]) -> Income {
  parent = plan.parents[who]
  payments = days.map(day => {
    own = day.parents[who]
    Payment { rate: daily_rate(levels[own.level].pay, parent.monthly_salary), amount: own.paid }
  })

  Income {
    drawn: payments.sum(payment => Int(payment.amount)),
    benefit: benefit_for(payments),
    salary: salary_in(days[0].date.year_month(), parent),
  }
}

// A part of a day that's paid, and what a whole one pays.
internal data Payment { rate: Kronor, amount: Portion }

// One parent's benefit for a month is rounded once, after its days have been added up.
internal fn benefit_for(payments: [Payment]) -> Kronor {
  payments.sum(payment => payment.rate * payment.amount).div(full_day, :half_up)
}

// What a whole day pays, to the nearest öre.
pub fn daily_rate(pay: Pay, monthly_salary: Amount) -> Kronor {
  yearly: Kronor = monthly_salary * 12
  insured: Kronor = if pay.yearly_ceiling is some(ceiling) { min(yearly, ceiling) } else { yearly }

  // A percentage's units are hundredths of a percent.
  rate = insured.mul_div(pay.percent.units, 10_000 * 365, :half_up)
    else panic("a day pays less than a year")
  max(rate, pay.daily_minimum)
}
