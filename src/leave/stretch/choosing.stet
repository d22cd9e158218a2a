// Chooses the leave to add, an eighth at a time, for the month with the lowest income first.
part of stretch

// All that the choice depends on, apart from the scheme. It has no `round_up`, which is how the
// choice is proved to be the same with rounding and without.
data Situation {
  parents: [Parent; 2],
  born: Date,
  last_day: Date,
  from: Date,
  monthly_income: Amount?,
  keep: DaysToKeep,
}

fn Situation.new(plan: Plan, asked: Stretch) -> Situation {
  Situation {
    parents: plan.parents,
    born: plan.born,
    last_day: plan.last_day(),
    from: plan.stretch_start(),
    monthly_income: asked.monthly_income,
    keep: asked.keep,
  }
}

// One parent's unpaid leave on one date, which is still to try.
data Candidate { date: Date, place: Place, unpaid: Portion }

// Returns how much each parent should add on each date.
fn choose(scheme: Scheme, situation: Situation) -> [Map<Date, Portion>; 2] {
  claim succeeds == ages_fit_calendar(scheme, situation.born)
  claim if succeeds {
    every who in 0..2 {
      every _, amount in result[who] { amount > 0 }
    }
  }

  Situation { parents, born, last_day, from, monthly_income, keep } = situation
  var draft = Draft(scheme, parents, born, last_day)
  var chosen = [Map<Date, Portion>(), Map<Date, Portion>()]
  var to_try =
    List.filled_by(draft.months.size, month => candidates_in(month, draft, parents, from))
  while lowest_month(draft, to_try) is some(month) {
    if monthly_income is some(enough) and draft.totals[month] >= enough { break }
    Candidate { date, place, unpaid } = to_try[month][0]
    is_added = draft.try_adding(place, 1, (before, after) => keeps_enough(keep, before, after))
    if is_added { chosen[place.who].get_or_insert(date, 0) += 1 }
    if not is_added or chosen[place.who].get(date) == unpaid { _ = to_try[month].remove(0) }
  }

  chosen
}

// Lists the best paid first. The sort is stable, so a tie goes by date and then by parent.
fn candidates_in(month: Size, draft: Draft, parents: [Parent; 2], from: Date) -> List<Candidate> {
  days = draft.months[month].days
  var found = List<Candidate>()
  for at, day in days {
    for who, parent in parents {
      unpaid = parent.day(day.date).leave.unpaid
      if day.date >= from and unpaid > 0 and day.rates[who] > 0 {
        found.push(Candidate { date: day.date, place: Place { month, day: at, who }, unpaid })
      }
    }
  }

  found.sorted_by(each => -days[each.place.day].rates[each.place.who].units)
}

// Of the months with leave still to try, finds the earliest that has the lowest total.
fn lowest_month(draft: Draft, to_try: [List<Candidate>]) -> Size? {
  months = List.filled_by(to_try.size, month => Size(month))
  months.filter(month => not to_try[month].is_empty()).min_by(month => draft.totals[month])
}
