import random
import ./families { random_family }
import ./timeline { Timeline, lay_out }

fn paid_in(laid_out: Timeline) -> List<[Portion; 2]> {
  laid_out.days.map(day => [day.parents[0].paid, day.parents[1].paid])
}

test "whatever amounts are tried, a draft says what laying the plan out afresh does" (seed: u64) {
  (scheme, original) = random_family(seed)
  var plan = copy original, rng = random.new(seed)
  var draft = Draft(scheme, plan.parents, plan.born, plan.last_day())
  for _ in 0..60 {
    month = rng.below(draft.months.size)
    place = Place { month, day: rng.below(draft.months[month].days.size), who: rng.below(2) }
    date = draft.months[month].days[place.day].date
    unpaid = plan.parents[place.who].day(date).leave.unpaid
    if unpaid == 0 { continue }

    amount: Portion = if rng.below(2) == 0 { 1 } else { 1 + rng.below(unpaid) }
    var trial = copy plan
    trial.parents[place.who] = plan.parents[place.who].with_paid(Map.of_pairs([(date, amount)]))
    (was, now) = (lay_out(scheme, plan), lay_out(scheme, trial))
    is_paid = now.days[time.days_between(plan.born, date)].parents[place.who].refusal is none
    var is_harmless = true
    for at, day in now.days {
      for who, own in day.parents {
        if own.paid < was.days[at].parents[who].paid { is_harmless = false }
      }
    }

    is_allowed = rng.below(4) > 0
    is_added = draft.try_adding(place, amount, (before, after) => {
      is_allowed and before == was.ledger and after == now.ledger
    })

    expect is_added == (is_paid and is_harmless and is_allowed)
    if is_added { plan = trial }
    expected = lay_out(scheme, plan)
    expect draft.outcomes.flat_map(outcome => outcome.paid) == paid_in(expected)
    expect draft.totals
      == income.by_month(scheme.levels, plan, expected.days).map(each => each.total())
  }
}
