// The terms in which lay_out's claims describe a timeline. None of this runs.
part of timeline

spec fn paid_to(who: Who, level: Int, days: [Day]) -> Int {
  days.sum(day => if day.parents[who].level == level { day.parents[who].paid } else { 0 })
}

spec fn Day.paid(self) -> Int { @parents[0].paid + @parents[1].paid }
spec fn paid_together(days: [Day]) -> Int { days.sum(day => max(day.paid() - 8, 0)) }

spec fn paid_since(start: Date, days: [Day]) -> Int {
  days.sum(day => if day.date >= start { day.paid() } else { 0 })
}

spec fn paid_before(end: Date, days: [Day]) -> Int {
  days.sum(day => if day.date < end { day.paid() } else { 0 })
}

spec fn paid_in(days: [Day]) -> Int { days.sum(day => day.paid()) }
spec fn Loss.total(self) -> Int { @reserved[0] + @reserved[1] + @shared }
spec fn Expiry.total(self) -> Int { @losses.sum(loss => loss.total()) }
spec fn lost_in(expiries: [Expiry]) -> Int { expiries.sum(expiry => expiry.total()) }

spec fn reserved_lost(who: Who, level: Int, expiries: [Expiry]) -> Int {
  expiries.sum(expiry => if expiry.losses.get(level) is some(loss) {
    loss.reserved[who]
  } else {
    0
  })
}

spec fn shared_lost(level: Int, expiries: [Expiry]) -> Int {
  expiries.sum(expiry => expiry.losses.get(level)?.shared else 0)
}

spec fn days_through(last: Date, days: [Day]) -> [Day] { days.filter(day => day.date <= last) }

spec fn expiries_through(last: Date, expiries: [Expiry]) -> [Expiry] {
  expiries.filter(expiry => expiry.cutoff.date <= last)
}

// What the ledger counts as expired is what these deadlines took, pot by pot.
spec fn has_lost(ledger: Ledger, expiries: [Expiry]) -> Bool {
  every level, account in ledger.accounts {
    account.expired()
      == (
        reserved_lost(0, level, expiries),
        reserved_lost(1, level, expiries),
        shared_lost(level, expiries),
      )
  }
}

// What a parent can still draw at a level: their own and the shared days, less what they were paid,
// what the other parent was paid beyond their own days, and what has expired.
spec fn left_for(who: Who, at: Int, level: Level, days: [Day], expiries: [Expiry]) -> Int {
  (level.reserved_days_each + level.shared_days) * 8
    - paid_to(who, at, days)
    - max(paid_to(1 - who, at, days) - level.reserved_days_each * 8, 0)
    - reserved_lost(who, at, expiries)
    - shared_lost(at, expiries)
}

// Says whether a reason is true at the end of `day`, given all the days and expiries until then.
// The first parent is paid first, so only the second can be stopped by a limit on days together.
spec fn is_true(
  reason: Reason,
  who: Who,
  day: Day,
  scheme: Scheme,
  together_ends: Date,
  days: [Day],
  expiries: [Expiry],
) -> Bool {
  at = day.parents[who].level
  level = scheme.levels.get(at) else return false
  left = left_for(who, at, level, days, expiries)
  is_crowded_out = who == 1 and left > 0 and day.paid() >= 8
  match reason {
    :no_days_left => left == 0
    :too_old_for_together => is_crowded_out and day.date >= together_ends
    :no_days_together_left => is_crowded_out
      and day.date < together_ends
      and paid_together(days) == scheme.together.days * 8
  }
}

spec fn has_true_reasons(
  day: Day,
  scheme: Scheme,
  together_ends: Date,
  days: [Day],
  expiries: [Expiry],
) -> Bool {
  opaque
  every who in 0..2 {
    if day.parents[who].refusal is some(refusal) {
      is_true(refusal.reason, who, day, scheme, together_ends, days, expiries)
    }
  }
}

// Each day's reasons are judged by what had been paid and had expired when that day ended.
spec fn refuses_with_cause(
  days: [Day],
  expiries: [Expiry],
  scheme: Scheme,
  together_ends: Date,
) -> Bool {
  opaque
  every day in days {
    has_true_reasons(
      day,
      scheme,
      together_ends,
      days_through(day.date, days),
      expiries_through(day.date, expiries),
    )
  }
}

spec fn entitlement_of(scheme: Scheme) -> Int {
  scheme.levels.sum(level => (2 * level.reserved_days_each + level.shared_days) * 8)
}

spec fn Cutoff.stands_for(self, deadline: Deadline, born: Date) -> Bool {
  @age_months == deadline.age_months
    and born.plus_months(deadline.age_months) == @date
    and @keep == deadline.keep_days * 8
}

// Each deadline takes just what the family has left on its date, beyond what it lets them keep.
spec fn takes_the_excess(expiries: [Expiry], entitlement: Int, days: [Day]) -> Bool {
  opaque
  every at, expiry in expiries {
    expiry.total() == max(
      entitlement
        - paid_before(expiry.cutoff.date, days)
        - lost_in(expiries[..at])
        - expiry.cutoff.keep,
      0,
    )
  }
}

// All that was planned as paid is either paid or refused, at the level that it names.
pub spec fn ParentDay.accounts_for(self, planned: PlannedDay) -> Bool {
  @level == planned.leave.level
    and if @refusal is some(refusal) {
      refusal.amount > 0 and @paid + refusal.amount == planned.leave.paid
    } else {
      @paid == planned.leave.paid
    }
}

pub spec fn ages_fit_calendar(scheme: Scheme, born: Date) -> Bool {
  born.plus_months(scheme.together.before_age_months) is not none
    and every deadline in scheme.deadlines { born.plus_months(deadline.age_months) is not none }
}
