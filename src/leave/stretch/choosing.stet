// Chooses the leave to add, an eighth at a time, for the month with the lowest income first.
part of stretch

// All that the choice depends on, apart from the scheme. It has no `round_up`, which is how the
// choice is proved to be the same with rounding and without.
data Situation {
  parents: [Parent; 2],
  born: Date,
  last_day: Date,
  from: Date,
  monthly_income: Amount?,
  keep: DaysToKeep,
}

fn Situation.new(plan: Plan, asked: Stretch) -> Situation {
  Situation {
    parents: plan.parents,
    born: plan.born,
    last_day: plan.last_day(),
    from: plan.stretch_start(),
    monthly_income: asked.monthly_income,
    keep: asked.keep,
  }
}

// One parent's unpaid leave on one date, which is still to try.
data Candidate { place: Place, unpaid: Portion }

fn choose(scheme: Scheme, situation: Situation) -> List<Addition> {
  claim succeeds == ages_fit_calendar(scheme, situation.born)
  claim if succeeds { are_distinct(result) }
  claim if succeeds {
    every each in result {
      each.amount > 0 and each.level == situation.parents[each.who].day(each.date).leave.level
    }
  }

  Situation { parents, born, last_day, from, monthly_income, keep } = situation
  var draft = Draft(scheme, parents, born, last_day)
  var to_try =
    List.filled_by(draft.months.size, month => candidates_in(month, draft, parents, from))
  while lowest_month(draft, to_try) is some(month) {
    if monthly_income is some(enough) and draft.totals[month] >= enough { break }
    edit best = to_try[month][0]
    is_added = draft.try_adding(best.place, 1, (before, after) => keeps_enough(keep, before, after))
    if is_added { best.unpaid -= 1 }
    if not is_added or best.unpaid == 0 { _ = to_try[month].remove(0) }
  }

  additions_in(draft, situation)
}

// Lists the paid leave that the draft has beyond what the parents planned.
fn additions_in(draft: Draft, situation: Situation) -> List<Addition> {
  claim are_distinct(result)
  claim every each in result {
    each.amount > 0 and each.level == situation.parents[each.who].day(each.date).leave.level
  }

  var found = List<Addition>()
  for done, date in situation.born.through(situation.last_day) {
    invariant are_distinct(found)
    invariant every each in found { time.days_between(situation.born, each.date) < done }

    for who, parent in situation.parents {
      planned = parent.day(date).leave
      amount = draft.requested(draft.place_of(date, who)) - planned.paid
      if amount > 0 {
        found.push(Addition { date, who, level: planned.level, amount })
      }
    }
  }

  found
}

// Lists the best paid first. The sort is stable, so a tie goes by date and then by parent.
fn candidates_in(month: Size, draft: Draft, parents: [Parent; 2], from: Date) -> List<Candidate> {
  days = draft.months[month].days
  var found = List<Candidate>()
  for at, day in days {
    for who, parent in parents {
      unpaid = parent.day(day.date).leave.unpaid
      if day.date >= from and unpaid > 0 and day.rates[who] > 0 {
        found.push(Candidate { place: Place { month, day: at, who }, unpaid })
      }
    }
  }

  found.sorted_by(each => -days[each.place.day].rates[each.place.who].units)
}

// Of the months with leave still to try, finds the earliest that has the lowest total.
fn lowest_month(draft: Draft, to_try: [List<Candidate>]) -> Size? {
  months = List.filled_by(to_try.size, month => Size(month))
  months.filter(month => not to_try[month].is_empty()).min_by(month => draft.totals[month])
}
