// Steps in the proofs of Stretched.new's claims.
part of stretch

proof fn ends_alike(one: Plan, other: Plan) {
  require one.preschool == other.preschool
  require one.parents[0].has_periods_like(other.parents[0])
  require one.parents[1].has_periods_like(other.parents[1])
  claim one.last_day() == other.last_day()
}

// Planned leave is either paid or refused, so if no more is refused, what was added is paid.
proof fn pays_what_was_added(before: Timeline, after: Timeline, plan: Plan, stretched: Plan) {
  require is_stretch_of(stretched, plan)
  require follows(before, plan) and follows(after, stretched)
  require refuses_no_more(before, after)
  claim after.days.size == before.days.size and every at, day in before.days {
    every who in 0..2 {
      after.days[at].parents[who].paid
        >= day.parents[who].paid + added_on(day.date, who, stretched, plan)
    }
  }

  prove after.days.map(day => day.date) == before.days.map(day => day.date)
  prove after.days.size == before.days.size
  prove every at, day in before.days { after.days[at].date == day.date }
}

spec fn follows(laid_out: Timeline, plan: Plan) -> Bool {
  laid_out.days.map(day => day.date) == plan.born.through(plan.last_day())
    and every day in laid_out.days {
      every who in 0..2 {
        day.parents[who].accounts_for(plan.parents[who].day(day.date))
      }
    }
}
