// Writes the added leave into a plan.
part of stretch

// No parent's date is listed twice.
spec fn are_distinct(added: [Addition]) -> Bool {
  every later in 0..added.size {
    every at in 0..later {
      added[at].date != added[later].date or added[at].who != added[later].who
    }
  }
}

fn with_paid(plan: Plan, added: [Addition]) -> Plan {
  proved require are_distinct(added)
  claim is_stretch_of(result, plan)
  claim every each in added { added_on(each.date, each.who, result, plan) == each.amount }
  claim every who in 0..2 {
    every date: Date {
      added_on(date, who, result, plan) == 0
        or added.any(each => each.date == date and each.who == who)
    }
  }

  [first, second] = plan.parents
  parents = [
    first.with_paid(amounts_by_date(0, added)),
    second.with_paid(amounts_by_date(1, added)),
  ]
  changed = Plan { born: plan.born, preschool: plan.preschool, parents }
  proof ends_alike(changed, plan)
  changed
}

fn amounts_by_date(who: Who, added: [Addition]) -> Map<Date, Portion> {
  proved require are_distinct(added)
  claim every each in added { each.who != who or result.get(each.date) == each.amount }
  claim every date, _ in result { added.any(each => each.date == date and each.who == who) }

  var amounts = Map<Date, Portion>()
  for each in added {
    if each.who == who { amounts[each.date] = each.amount }
  }

  amounts
}
