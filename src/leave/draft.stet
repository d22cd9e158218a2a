// A plan that can be asked what more paid leave would lead to. Stretching asks that thousands of
// times, so the calendars are only read once, and the months before that leave aren't drawn again.
import time { Date }
import ./income { Payment, benefit_for, daily_rate }
import ./ledger { Ledger, Request }
import ./plan { Parent }
import ./salary { salary_in }
import ./scheme { Scheme }
import ./timeline { cutoffs_for, date_at_age, request_for }
import ./units { Eighths, Kronor, Portion, Who }

internal type Draft {
  opening: Ledger,
  pub readonly months: List<DraftMonth>,
  pub readonly outcomes: List<Outcome>,  // One for each month.
  pub readonly totals: List<Kronor>,     // The family's income in each month.
}

internal data DraftMonth { days: List<DraftDay>, salaries: Kronor }

internal data DraftDay {
  date: Date,
  deadlines: List<Eighths>,  // What each deadline on this date lets the family keep.
  may_overlap: Bool,
  requests: [Request; 2],
  rates: [Kronor; 2],
}

// What each of a month's days pays the parents, and the ledger after the last of them.
internal data Outcome { paid: List<[Portion; 2]>, ledger: Ledger }

// One parent's date, as positions in the draft.
internal data Place { month: Size, day: Size, who: Who }

internal fn Draft.new(scheme: Scheme, parents: [Parent; 2], born: Date, last_day: Date) -> Draft {
  all_days = draft_days(scheme, parents, born, last_day)
  months = all_days.chunks_by(day => day.date.year_month()).map(days => DraftMonth {
    days,
    salaries: parents.sum(parent => salary_in(days[0].date.year_month(), parent)),
  })

  var ledger = Ledger(scheme)
  outcomes = months.map(month => month.draw(edit ledger))
  totals = List.filled_by(months.size, at => months[at].total(outcomes[at]))
  Draft { opening: Ledger(scheme), months, outcomes, totals }
}

fn draft_days(scheme: Scheme, parents: [Parent; 2], born: Date, last_day: Date) -> List<DraftDay> {
  [first, second] = parents
  cutoffs = cutoffs_for(scheme, born)
  together_ends = date_at_age(born, scheme.together.before_age_months)
  born.through(last_day).map(date => DraftDay {
    date,
    deadlines: cutoffs.filter(cutoff => cutoff.date == date).map(cutoff => cutoff.keep),
    may_overlap: date < together_ends,
    requests: [request_for(first.day(date)), request_for(second.day(date))],
    rates: [rate_on(date, first, scheme), rate_on(date, second, scheme)],
  })
}

fn rate_on(date: Date, parent: Parent, scheme: Scheme) -> Kronor {
  daily_rate(scheme.levels[parent.day(date).leave.level].pay, parent.monthly_salary)
}

fn DraftMonth.draw(self, edit ledger: Ledger) -> Outcome {
  paid = @days.map(day => {
    for limit in day.deadlines { ledger.keep_at_most(limit) }
    ledger.draw(day.requests, day.may_overlap)
  })

  Outcome { paid, ledger }
}

fn DraftMonth.total(self, outcome: Outcome) -> Kronor {
  var total = @salaries
  for who in 0..2 {
    total += benefit_for(List.filled_by(@days.size, at => {
      Payment { rate: @days[at].rates[who], amount: outcome.paid[at][who] }
    }))
  }

  total
}

internal fn Draft.place_of(self, date: Date, who: Who) -> Place {
  month = @months[0].days[0].date.year_month().months_until(date.year_month())
  Place { month, day: time.days_between(@months[month].days[0].date, date), who }
}

// The leave that's planned as paid there, including what has been added.
internal fn Draft.requested(self, place: Place) -> Portion {
  @months[place.month].days[place.day].requests[place.who].amount
}

// Adds this much paid leave if all of it would be paid, nobody would be paid less on any date, and
// `allows` accepts how the ledger at the plan's end would change. Otherwise it changes nothing, and
// returns false.
internal fn Draft.try_adding(
  edit self,
  place: Place,
  amount: Portion,
  allows: fn(Ledger, Ledger) -> Bool,
) -> Bool {
  var month = copy @months[place.month]
  month.days[place.day].requests[place.who].amount += amount
  redrawn = @redraw_from(place, amount, month) else return false
  if not allows(@outcomes[@outcomes.size - 1].ledger, redrawn[redrawn.size - 1].ledger) {
    return false
  }

  @months[place.month] = month
  for offset, outcome in take redrawn {
    // A later month can gain too, if a deadline now keeps days that it was refused.
    at = place.month + offset
    if outcome.paid != @outcomes[at].paid { @totals[at] = @months[at].total(outcome) }
    @outcomes[at] = outcome
  }

  true
}

// Draws `changed` instead of the place's month, and then the months after it. Returns none as soon
// as the place gains less than `amount`, or any date is paid less.
fn Draft.redraw_from(self, place: Place, amount: Portion, changed: DraftMonth) -> List<Outcome>? {
  var ledger = if place.month == 0 { @opening } else { @outcomes[place.month - 1].ledger }
  first = changed.draw(edit ledger)
  was = @outcomes[place.month]
  if first.paid[place.day][place.who] < was.paid[place.day][place.who] + amount { return none }
  if first.pays_less_than(was) { return none }

  var redrawn: List<Outcome> = [first]
  for at in place.month + 1..@months.size {
    outcome = @months[at].draw(edit ledger)
    if outcome.pays_less_than(@outcomes[at]) { return none }
    redrawn.push(outcome)
  }

  redrawn
}

// Says whether either parent is paid less on any date.
fn Outcome.pays_less_than(self, other: Outcome) -> Bool {
  for at, paid in @paid {
    if paid[0] < other.paid[at][0] or paid[1] < other.paid[at][1] { return true }
  }

  false
}
