// What holds of a timeline still holds once a day or some deadlines have been added to its end.
part of timeline

proof fn excess_with_expiries(earlier: [Expiry], later: [Expiry], entitlement: Int, days: [Day]) {
  require takes_the_excess(earlier, entitlement, days)
  require every expiry in later {
    every day in days { day.date < expiry.cutoff.date }
  }

  require takes_excess_of(later, entitlement - paid_in(days) - lost_in(earlier))
  claim takes_the_excess(earlier + later, entitlement, days)
}

proof fn excess_with_day(expiries: [Expiry], entitlement: Int, days: [Day], day: Day) {
  require takes_the_excess(expiries, entitlement, days)
  require every expiry in expiries { expiry.cutoff.date <= day.date }
  claim takes_the_excess(expiries, entitlement, days + [day])
}

proof fn causes_with_expiries(
  days: [Day],
  earlier: [Expiry],
  later: [Expiry],
  scheme: Scheme,
  together_ends: Date,
) {
  require refuses_with_cause(days, earlier, scheme, together_ends)
  require every expiry in later {
    every day in days { day.date < expiry.cutoff.date }
  }

  claim refuses_with_cause(days, earlier + later, scheme, together_ends)
}

proof fn causes_with_day(
  days: [Day],
  next: Day,
  expiries: [Expiry],
  scheme: Scheme,
  together_ends: Date,
) {
  require refuses_with_cause(days, expiries, scheme, together_ends)
  require has_true_reasons(next, scheme, together_ends, days + [next], expiries)
  require every day in days { day.date < next.date }
  require every expiry in expiries { expiry.cutoff.date <= next.date }
  claim refuses_with_cause(days + [next], expiries, scheme, together_ends)

  prove every day in days {
    days_through(day.date, days + [next]) == days_through(day.date, days)
  }

  prove days_through(next.date, days + [next]) == days + [next]
  prove expiries_through(next.date, expiries) == expiries
}

// A reason that was read off the ledger is true of the days and expiries that the ledger has
// counted.
proof fn reasons_from_ledger(
  ledger: Ledger,
  day: Day,
  scheme: Scheme,
  together_ends: Date,
  days: [Day],
  expiries: [Expiry],
) {
  require day.is_explained_by(ledger, day.date < together_ends)
  require ledger.accounts.size == scheme.levels.size
  require every at, level in scheme.levels {
    ledger.accounts[at].entitlements()
      == (level.reserved_days_each * 8, level.reserved_days_each * 8, level.shared_days * 8)
  }

  require every at, account in ledger.accounts {
    every who in 0..2 { account.used_by(who) == paid_to(who, at, days) }
  }

  require has_lost(ledger, expiries)
  require ledger.together == paid_together(days)
    and ledger.together_limit == scheme.together.days * 8
  claim has_true_reasons(day, scheme, together_ends, days, expiries)
}

proof fn forecast_is_left_out(last: Date, within: [Expiry], later: [Expiry]) {
  require every expiry in within { expiry.cutoff.date <= last }
  require every expiry in later { expiry.cutoff.date > last }
  claim expiries_through(last, within + later) == within
}
