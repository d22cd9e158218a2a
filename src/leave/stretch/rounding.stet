// Rounds up the dates that were chosen, for `round_up`.
part of stretch

// Gives each chosen date the rest of its unpaid leave, by date and then by parent. The rest has to
// pass the same test as an eighth, or else the date stays as it was chosen.
fn rounded_up(
  scheme: Scheme,
  plan: Plan,
  keep: DaysToKeep,
  chosen: [Map<Date, Portion>; 2],
) -> [Map<Date, Portion>; 2] {
  claim succeeds == ages_fit_calendar(scheme, plan.born)
  claim if succeeds {
    every who in 0..2 {
      every date: Date {
        (was, now) = (chosen[who].get(date), result[who].get(date))
        unpaid = plan.parents[who].day(date).leave.unpaid
        now == was or (was is some(amount) and amount < unpaid and now == unpaid)
      }
    }
  }

  var draft = Draft(scheme, with_paid(plan, chosen).parents, plan.born, plan.last_day())
  var rounded = copy chosen
  for Addition { date, who, amount, .. } in additions(plan, chosen) {
    unpaid = plan.parents[who].day(date).leave.unpaid
    if amount == unpaid { continue }
    is_added = draft.try_adding(draft.place_of(date, who), unpaid - amount, (before, after) => {
      keeps_enough(keep, before, after)
    })

    if is_added { rounded[who][date] = unpaid }
  }

  rounded
}
