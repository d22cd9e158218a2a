import ./families { random_family, random_stretching_family }
import ./plan { Leave }
import ./samples { daily, family, on, small_scheme }
import ./stretch_model { Event, StretchModel }

fn with_round_up(plan: Plan, round_up: Bool) -> Plan {
  asked = plan.stretch else panic("it has a stretch")
  Plan { ..plan, stretch: Stretch { ..asked, round_up } }
}

test "stretching adds what the model does" (seed: u64) {
  (scheme, drawn) = random_stretching_family(seed)
  plan = with_round_up(drawn, each(false, true))
  (stretched, expected) = (Stretched(scheme, plan), StretchModel(scheme, plan))
  expect stretched.added == expected.added
  expect lay_out(scheme, stretched.plan) == expected.timeline
}

test "a plan with no stretch stays as it is" (seed: u64) {
  (scheme, plan) = random_family(seed)
  expect Stretched(scheme, plan) == Stretched { plan, added: [] }
}

test "the random families reach the cases that stretching and rounding tell apart" {
  var stretching = Set<Event>(), rounding = Set<Event>()
  for seed in 0..40 {
    (scheme, plan) = random_stretching_family(u64(seed))
    modeled = StretchModel(scheme, with_round_up(plan, true))
    stretching.add_all(modeled.events)
    rounding.add_all(modeled.rounding_events)
  }

  expect stretching == Set.of(Event.all)
  expect rounding.has_all(Set.of([Event.added, :not_paid, :costs_leave, :costs_kept_days]))
}

test "rounding keeps to the dates that stretching chose, and fills each or leaves it" (seed: u64) {
  (scheme, plan) = random_stretching_family(seed)
  before = Stretched(scheme, with_round_up(plan, false)).added
  after = Stretched(scheme, with_round_up(plan, true)).added
  expect after.size == before.size
  for at, was in before {
    filled = Addition { ..was, amount: plan.parents[was.who].day(was.date).leave.unpaid }
    expect after[at] == was or after[at] == filled
  }
}

test "the final check notices added leave that isn't paid, or that costs leave or kept days" {
  // Jonas needs his own three days and three of the four shared ones.
  jonas = daily("2027-02-15", "2027-02-20", Leave { paid: 8 })
  before = lay_out(small_scheme(), family([], [jonas]))
  (days, from) = (each(4, 5), each(10, 21))
  elin = daily("2027-02-{from}", "2027-02-{from + days - 1}", Leave { paid: 8 })
  after = lay_out(small_scheme(), family([elin], [jonas]))
  expect refuses_no_more(before, after) == (days == 4)

  keep = each(0, 1)
  expect keeps_enough(Map.of_pairs([(0, keep)]), before.ledger, after.ledger) == (keep == 0)
}

test "days drawn before a deadline can let it keep others, for leave that was refused" {
  var plan = family(
    [daily("2027-02-01", "2027-02-28", Leave { unpaid: 8 })],
    [daily("2027-04-01", "2027-04-01", Leave { paid: 8, level: 1 })],
  )

  expect lay_out(small_scheme(), plan).days[59].parents[1].paid == 0
  plan.stretch = Stretch {}
  stretched = Stretched(small_scheme(), plan)
  expect lay_out(small_scheme(), stretched.plan).days[59].parents[1].paid == 8
  expect stretched.added == on("2027-02-01")
    .through(on("2027-02-07"))
    .map(date => { Addition { date, who: 0, level: 0, amount: 8 } })
}
