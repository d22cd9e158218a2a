import ./plan { Leave, Plan }
import ./samples { daily, family, on, small_scheme }

fn gaps_in(plan: Plan) -> List<Text> {
  days = timeline.lay_out(small_scheme(), plan).days
  gaps(days, plan.preschool).map(gap => "{gap.date} {gap.amount}")
}

test "a gap is what the parents' leave doesn't cover between them, paid or not" {
  first = daily("2027-02-01", "2027-02-03", Leave { paid: 3 })
  second = daily("2027-02-01", "2027-02-02", Leave { unpaid: 5 })
  expect gaps_in(family([first], [second], preschool: "2027-02-05"))
    == ["2027-02-03 5", "2027-02-04 8"]
}

test "weekends, days off and days at preschool aren't gaps" {
  later = daily("2027-02-20", "2027-02-20", Leave { paid: 8 })
  var plan = family([], [later], preschool: "2027-02-09")
  plan.parents[1].days_off.extend(on("2027-02-01").through(on("2027-02-04")))
  expect gaps_in(plan) == ["2027-02-05 8", "2027-02-08 8"]
}

test "a weekend shift that both parents work is a gap" {
  var plan = family([], [], preschool: "2027-02-08")
  plan.parents[0].work.weeks[0] = [0, 0, 0, 0, 0, 8, 8]
  plan.parents[1].work.weeks[0] = [8, 8, 8, 8, 0, 2, 0]
  expect gaps_in(plan) == ["2027-02-06 2"]
}
