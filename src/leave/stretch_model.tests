// The rule for stretching, followed to the letter: the whole plan is laid out afresh for each
// eighth. It shares nothing with stretch.stet or draft.stet.
import time { Date }
import ./income { Month }
import ./model
import ./plan { Leave, Period, Plan, Rota, Stretch }
import ./scheme { Scheme }
import ./stretch { Addition }
import ./timeline { Timeline, lay_out }

pub type Event =
  | added
  | not_paid
  | costs_leave
  | costs_kept_days
  | enough
  | pays_nothing
  | frees_leave

fn Event.is_accepted(self) -> Bool { self is :added | :frees_leave }

pub data StretchModel {
  plan: Plan,  // With a period for each date.
  timeline: Timeline,
  months: List<Month>,
  added: List<Addition> = [],
  events: Set<Event> = Set(),  // What happened, so that a test can tell which cases it reached.
  rounding_events: Set<Event> = Set(),
  unrounded: Int = 0,  // How many dates rounding tried and left, for both parents.
}

data Unpaid { date: Date, who: Int, level: Int, rate: Int, left: Int, added: Int = 0 }

pub fn StretchModel.new(scheme: Scheme, original: Plan) -> StretchModel {
  asked = original.stretch else panic("the model is only for plans with a stretch")
  plan = day_by_day(original)
  laid_out = lay_out(scheme, plan)
  months = income.by_month(scheme.levels, plan, laid_out.days)
  var stretched = StretchModel { plan, timeline: laid_out, months }

  var unpaid = unpaid_from(asked.from else plan.born, scheme, original)
  if unpaid.any(each => each.rate == 0 and each.left > 0) { stretched.events.add(:pays_nothing) }
  unpaid.retain(each => each.rate > 0)

  stretched.add_eighths(scheme, asked, edit unpaid)
  if asked.round_up { stretched.round_up(scheme, asked, edit unpaid) }
  stretched.added = unpaid.filter(each => each.added > 0).map(each => {
    Addition { date: each.date, who: each.who, level: each.level, amount: each.added }
  })

  stretched
}

// Lists every date for both parents, by date and then by parent.
fn unpaid_from(from: Date, scheme: Scheme, plan: Plan) -> List<Unpaid> {
  var unpaid = List<Unpaid>()
  for date in from.through(plan.last_day()) {
    for who, parent in plan.parents {
      leave = model.leave_of(parent, date)
      rate = model.ore_per_day(scheme.levels[leave.level].pay, parent.monthly_salary.units)
      unpaid.push(Unpaid { date, who, level: leave.level, rate, left: leave.unpaid })
    }
  }

  unpaid
}

fn StretchModel.add_eighths(edit self, scheme: Scheme, asked: Stretch, edit unpaid: [Unpaid]) {
  loop {
    open = @months.filter(month => unpaid.any(each => each.is_to_try_in(month)))
    lowest = open.min_by(month => (month.total().units, month.month.first_day())) else return
    if asked.monthly_income is some(enough) and lowest.total() >= enough {
      @events.add(:enough)
      return
    }

    best =
      unpaid.find_min_by(each => (not each.is_to_try_in(lowest), -each.rate, each.date, each.who))
    edit tried = unpaid[best else panic("the month has leave to try")]
    event = @try_paying(scheme, asked, edit tried, 1)
    @events.add(event)
    tried.left = if event.is_accepted() { tried.left - 1 } else { 0 }
  }
}

fn StretchModel.round_up(edit self, scheme: Scheme, asked: Stretch, edit unpaid: [Unpaid]) {
  for edit tried in unpaid {
    rest = model.leave_of(@plan.parents[tried.who], tried.date).unpaid
    if tried.added == 0 or rest == 0 { continue }
    event = @try_paying(scheme, asked, edit tried, rest)
    @rounding_events.add(event)
    if not event.is_accepted() { @unrounded += 1 }
  }
}

// Lays the plan out with this much more of the leave paid, and keeps that plan if it's accepted.
fn StretchModel.try_paying(
  edit self,
  scheme: Scheme,
  asked: Stretch,
  edit tried: Unpaid,
  amount: Int,
) -> Event {
  at = time.days_between(@plan.born, tried.date)
  trial = with_more_paid(@plan, tried.who, at, amount)
  outcome = lay_out(scheme, trial)
  event = judge(asked, @timeline, outcome, tried.who, at, amount)
  if event.is_accepted() {
    tried.added += amount
    @months = income.by_month(scheme.levels, trial, outcome.days)
    @plan = trial
    @timeline = outcome
  }

  event
}

fn Unpaid.is_to_try_in(self, month: Month) -> Bool {
  @left > 0 and @date.year_month() == month.month
}

fn only_on(date: Date, leave: Leave) -> Period {
  Period { from: date, to: date, leave: Rota { anchor: date, weeks: [[leave; 7]] } }
}

// Gives each of the plan's dates a period of its own.
fn day_by_day(take plan: Plan) -> Plan {
  dates = plan.born.through(plan.last_day())
  for edit parent in plan.parents {
    parent.periods = dates.map(date => only_on(date, model.leave_of(parent, date)))
  }

  plan
}

fn with_more_paid(take plan: Plan, who: Int, at: Int, amount: Int) -> Plan {
  edit period = plan.parents[who].periods[at]
  leave = period.leave.weeks[0][0]
  changed = Leave { ..leave, paid: leave.paid + amount, unpaid: leave.unpaid - amount }
  period = only_on(period.from, changed)
  plan
}

fn judge(asked: Stretch, was: Timeline, now: Timeline, who: Int, at: Int, amount: Int) -> Event {
  if now.days[at].parents[who].refusal is not none { return :not_paid }
  var gain = 0
  for position, day in now.days {
    for parent, own in day.parents {
      change = Int(own.paid) - was.days[position].parents[parent].paid
      if change < 0 { return :costs_leave }
      gain += change
    }
  }

  for level, days in asked.keep {
    left = remaining(now, level)
    if left < remaining(was, level) and left < days * 8 { return :costs_kept_days }
  }

  if gain > amount { :frees_leave } else { :added }
}

pub fn remaining(laid_out: Timeline, level: Int) -> Int {
  account = laid_out.ledger.accounts[level]
  account.reserved[0].remaining + account.reserved[1].remaining + account.shared.remaining
}
