import ./plan { Leave }
import ./samples { daily, family, on }

expect due_date(on("2027-04-30"), :months(2)) == on("2027-02-28")
expect due_date(on("2028-03-06"), :weeks(1)) == on("2028-02-28")
expect due_date(on("2027-01-01"), :days(1)) == on("2026-12-31")
expect due_date(on("0000-02-01"), :months(2)) fails OutsideCalendar {}

test "each employer gets its own notice, counted from the first day away from work" {
  var plan = family(
    [daily("2027-02-06", "2027-02-14", Leave { paid: 8 })],
    [daily("2027-02-15", "2027-02-16", Leave { unpaid: 1 })],
  )
  plan.parents[1].employer = "REGION SKÅNE"
  var rules = NoticeRules { usual: :months(2) }
  rules.employers["Region Skåne"] = :months(3)
  expect notices(rules, plan).map(notice => "{notice.who} {notice.due} {notice.from} {notice.to}")
    == ["1 2026-11-15 2027-02-15 2027-02-16", "0 2026-12-08 2027-02-08 2027-02-12"]
}

test "leave that takes no working time needs no notice" {
  weekend = daily("2027-02-06", "2027-02-07", Leave { paid: 8 })
  expect notices(NoticeRules { usual: :months(2) }, family([weekend], [])).is_empty()
}
