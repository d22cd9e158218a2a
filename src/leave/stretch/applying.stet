// Writes the added leave into a plan.
part of stretch

fn with_paid(plan: Plan, chosen: [Map<Date, Portion>; 2]) -> Plan {
  claim is_stretch_of(result, plan)
  claim every who in 0..2 {
    every date: Date {
      added_on(date, who, result, plan) == (chosen[who].get(date) else 0)
    }
  }

  parents = [plan.parents[0].with_paid(chosen[0]), plan.parents[1].with_paid(chosen[1])]
  changed = Plan { born: plan.born, preschool: plan.preschool, parents }
  proof ends_alike(changed, plan)
  changed
}

fn additions(plan: Plan, chosen: [Map<Date, Portion>; 2]) -> List<Addition> {
  claim every each in result {
    chosen[each.who].get(each.date) == each.amount
      and each.level == plan.parents[each.who].day(each.date).leave.level
  }

  claim every date in plan.born.through(plan.last_day()) {
    every who in 0..2 {
      if chosen[who].has(date) { result.any(each => each.date == date and each.who == who) }
    }
  }

  var found = List<Addition>()
  for date in plan.born.through(plan.last_day()) {
    for who, parent in plan.parents {
      amount = chosen[who].get(date) else continue
      found.push(Addition { date, who, level: parent.day(date).leave.level, amount })
    }
  }

  found
}
