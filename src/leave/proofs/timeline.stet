// What holds of a timeline still holds once a day or some deadlines have been added to its end.
part of timeline

proof fn excess_with_expiries(earlier: [Expiry], later: [Expiry], entitlement: Int, days: [Day]) {
  require takes_the_excess(earlier, entitlement, days)
  require every expiry in later {
    every day in days { day.date < expiry.cutoff.date }
  }

  require takes_excess_of(later, entitlement - paid_in(days) - lost_in(earlier))
  claim takes_the_excess(earlier + later, entitlement, days)

  all = earlier + later
  prove every expiry in later { paid_before(expiry.cutoff.date, days) == paid_in(days) }
  prove every at in 0..earlier.size { all[..at] == earlier[..at] }
  prove every at in 0..later.size { all[..earlier.size + at] == earlier + later[..at] }
  prove every at in 0..later.size {
    lost_in(all[..earlier.size + at]) == lost_in(earlier) + lost_in(later[..at])
  }
}

proof fn excess_with_day(expiries: [Expiry], entitlement: Int, days: [Day], day: Day) {
  require takes_the_excess(expiries, entitlement, days)
  require every expiry in expiries { expiry.cutoff.date <= day.date }
  claim takes_the_excess(expiries, entitlement, days + [day])
}
