// Checks that the added leave costs the family no paid leave and no kept days.
part of stretch

// Choosing and rounding go by a draft, which isn't proved to agree with lay_out. So this panics
// rather than let a wrong answer out.
fn check_costs_nothing(scheme: Scheme, plan: Plan, stretched: Plan, keep: DaysToKeep) {
  (before, after) = (lay_out(scheme, plan), lay_out(scheme, stretched))
  if not refuses_no_more(before, after) or not keeps_enough(keep, before.ledger, after.ledger) {
    panic("stretching never costs paid leave or kept days")
  }
}

// Says whether neither parent is refused more leave on any date than before.
fn refuses_no_more(before: Timeline, after: Timeline) -> Bool {
  for at, day in before.days {
    for who, own in day.parents {
      if refused(after.days[at].parents[who]) > refused(own) { return false }
    }
  }

  true
}

fn refused(day: ParentDay) -> Portion { day.refusal?.amount else 0 }

// Says whether no level's remaining days have both fallen and ended up under what it should keep.
fn keeps_enough(keep: DaysToKeep, before: Ledger, after: Ledger) -> Bool {
  keep.all((level, days) => {
    after.accounts[level].remaining() >= min(before.accounts[level].remaining(), days * full_day)
  })
}
