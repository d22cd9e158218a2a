// Steps in the proofs of the claims in stretch.stet.
part of stretch

proof fn ends_alike(one: Plan, other: Plan) {
  require one.preschool == other.preschool
  require one.parents[0].has_periods_like(other.parents[0])
  require one.parents[1].has_periods_like(other.parents[1])
  claim one.last_day() == other.last_day()
}

// Planned leave is either paid or refused, so if no more is refused, what was added is paid.
proof fn pays_what_was_added(before: Timeline, after: Timeline, plan: Plan, stretched: Plan) {
  require is_stretch_of(stretched, plan)
  require follows(before, plan) and follows(after, stretched)
  require refuses_no_more(before, after)
  claim after.days.size == before.days.size and every at, day in before.days {
    every who in 0..2 {
      after.days[at].parents[who].paid
        >= day.parents[who].paid + added_on(day.date, who, stretched, plan)
    }
  }

  prove after.days.map(day => day.date) == before.days.map(day => day.date)
  prove after.days.size == before.days.size
  prove every at, day in before.days { after.days[at].date == day.date }
}

spec fn follows(laid_out: Timeline, plan: Plan) -> Bool {
  laid_out.days.map(day => day.date) == plan.born.through(plan.last_day())
    and every day in laid_out.days {
      every who in 0..2 {
        day.parents[who].accounts_for(plan.parents[who].day(day.date))
      }
    }
}

// The list has just this amount for the parent's date, or doesn't have the date if it's 0.
spec fn lists(added: [Addition], date: Date, who: Who, amount: Int) -> Bool {
  (amount == 0 or added.any(each => each.date == date and each.who == who))
    and every each in added {
      each.date != date or each.who != who or each.amount == amount
    }
}

proof fn grows_only_if_listed(
  chosen: [Addition],
  rounded: [Addition],
  plan: Plan,
  date: Date,
  who: Who,
  before: Int,
  after: Int,
) {
  require rounded.size == chosen.size
  require every at, each in rounded { each == chosen[at] or each.rounds_up(chosen[at], plan) }
  require lists(chosen, date, who, before) and lists(rounded, date, who, after)
  claim after == before or 0 < before < after
}
