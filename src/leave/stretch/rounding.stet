// Rounds up the dates that were chosen, for `round_up`.
part of stretch

// Gives each chosen date the rest of its unpaid leave, by date and then by parent. The rest has to
// pass the same test as an eighth, or else the date stays as it was chosen.
fn rounded_up(scheme: Scheme, plan: Plan, keep: DaysToKeep, chosen: [Addition]) -> List<Addition> {
  proved require are_distinct(chosen) and every each in chosen { each.amount > 0 }
  claim succeeds == ages_fit_calendar(scheme, plan.born)
  claim if succeeds {
    result.size == chosen.size
      and every at, each in result { each == chosen[at] or each.rounds_up(chosen[at], plan) }
  }

  var draft = Draft(scheme, with_paid(plan, chosen).parents, plan.born, plan.last_day())
  var rounded = copy chosen
  for at, Addition { date, who, amount, .. } in chosen {
    unpaid = plan.parents[who].day(date).leave.unpaid
    if amount == unpaid { continue }
    is_added = draft.try_adding(draft.place_of(date, who), unpaid - amount, (before, after) => {
      keeps_enough(keep, before, after)
    })

    if is_added { rounded[at].amount = unpaid }
  }

  rounded
}
