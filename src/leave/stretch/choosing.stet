// Chooses the leave to add, an eighth at a time, for the month with the lowest income first.
part of stretch

// One parent's unpaid leave on one date, which is still to try.
data Candidate { date: Date, place: Place, unpaid: Portion }

// Returns how much each parent should add on each date.
fn choose(scheme: Scheme, plan: Plan, stretch: Stretch) -> [Map<Date, Portion>; 2] {
  claim succeeds == ages_fit_calendar(scheme, plan.born)
  claim if succeeds {
    every who in 0..2 {
      every _, amount in result[who] { amount > 0 }
    }
  }

  var draft = Draft(scheme, plan), chosen = [Map<Date, Portion>(), Map<Date, Portion>()]
  var to_try = List.filled_by(draft.months.size, month => {
    candidates_in(month, draft, plan, stretch.from else plan.born)
  })

  while lowest_month(draft, to_try) is some(month) {
    if stretch.monthly_income is some(enough) and draft.totals[month] >= enough { break }
    Candidate { date, place, unpaid } = to_try[month][0]
    is_added = draft.try_adding(place, 1, (before, after) => keeps_enough(stretch, before, after))
    if is_added { chosen[place.who].get_or_insert(date, 0) += 1 }
    if not is_added or chosen[place.who].get(date) == unpaid { _ = to_try[month].remove(0) }
  }

  chosen
}

// Lists the best paid first. The sort is stable, so a tie goes by date and then by parent.
fn candidates_in(month: Size, draft: Draft, plan: Plan, from: Date) -> List<Candidate> {
  days = draft.months[month].days
  var found = List<Candidate>()
  for at, day in days {
    for who, parent in plan.parents {
      unpaid = parent.day(day.date).leave.unpaid
      if day.date >= from and unpaid > 0 and day.rates[who] > 0 {
        found.push(Candidate { date: day.date, place: Place { month, day: at, who }, unpaid })
      }
    }
  }

  found.sorted_by(each => -days[each.place.day].rates[each.place.who].units)
}

// Of the months with leave still to try, finds the earliest that has the lowest total.
fn lowest_month(draft: Draft, to_try: [List<Candidate>]) -> Size? {
  months = List.filled_by(to_try.size, month => Size(month))
  months.filter(month => not to_try[month].is_empty()).min_by(month => draft.totals[month])
}
