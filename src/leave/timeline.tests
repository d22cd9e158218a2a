import ./plan { Leave }
import ./samples { daily, family, on, small_scheme }
import ./scheme { Deadline }

test "leave goes unpaid once a parent's own days and the shared ones are gone" {
  timeline =
    lay_out(small_scheme(), family([daily("2027-02-01", "2027-02-08", Leave { paid: 8 })], []))
  expect timeline.days[..9].map(day => Int(day.parents[0].paid)) == [8, 8, 8, 8, 8, 8, 8, 0, 0]
  expect timeline.days[7].parents[0].refusal == Refusal { amount: 8, reason: :no_days_left }
  expect timeline.days[7].parents[0].worked == 0
  expect timeline.ledger.accounts[0].reserved[1].remaining == 24
}

test "days together end at their limit" {
  both = daily("2027-02-01", "2027-02-02", Leave { paid: 7 })
  days = lay_out(small_scheme(), family([both], [both])).days
  expect days[0].parents[1].refusal is none
  expect days[1].parents[1].refusal == Refusal { amount: 4, reason: :no_days_together_left }
}

test "days together end on the day that the child reaches the age" {
  both = daily("2027-02-28", "2027-03-01", Leave { paid: 5 })
  days = lay_out(small_scheme(), family([both], [both])).days
  expect days[27].parents[1].refusal is none
  expect days[28].parents[1].refusal == Refusal { amount: 2, reason: :too_old_for_together }
}

test "a day can be drawn on the eve of a deadline, but not on its date" {
  timeline =
    lay_out(small_scheme(), family([daily("2027-04-30", "2027-05-01", Leave { paid: 8 })], []))
  expect timeline.days.last_items(2).map(day => Int(day.parents[0].paid)) == [8, 0]
  expect timeline.ledger.remaining() == 0
}

test "deadlines after the plan are forecast in order, and take nothing from the balance" {
  var scheme = small_scheme()
  scheme.deadlines.reverse()
  timeline = lay_out(scheme, family([], []))
  expect timeline.ledger.remaining() == 14 * 8
  expect timeline.expiries.map(expiry => "{expiry.cutoff.date}") == ["2027-04-01", "2027-05-01"]
  expect timeline.expiries[0].losses
    == [Loss { reserved: [8, 8], shared: 32 }, Loss { reserved: [0, 0], shared: 32 }]
  expect timeline.expiries[1].losses
    == [Loss { reserved: [16, 16], shared: 0 }, Loss { reserved: [0, 0], shared: 0 }]
}

expect date_at_age(on("2028-02-29"), 12) == on("2029-02-28")

test "a deadline beyond the calendar is refused" {
  var scheme = small_scheme()
  scheme.deadlines.push(Deadline { age_months: Int.max_value(), keep_days: 0 })
  expect lay_out(scheme, family([], [])) fails OutsideCalendar {}
}
