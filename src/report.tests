// Takes random families to the report, and checks every cell. The worked cases are in report/, with
// a file for each feature.
import ./leave/families { random_family, random_stretching_family }
import ./leave/model { Model }
import ./leave/scheme { Together }
import ./leave/stretch_model { StretchModel }
import ./leave/writing { WrittenFamily }
import ./report/expected { elin_is_first }
import ./report/reading { report_from, section_count, shown }

test "a random family's report says what the model does" (seed: u64) {
  WrittenFamily { scheme, plan, scheme_json, plan_json } = WrittenFamily(seed)
  (report, modeled) = (report_from(scheme_json, plan_json), Model(scheme, plan))
  expect section_count(report) == 6
  expect shown(report, :balance) == expected.balance(scheme, plan, modeled)
  expect shown(report, :refusals) == expected.refusals(scheme, plan, modeled)
  expect shown(report, :gaps) == expected.gaps(plan, modeled)
  expect shown(report, :expiries) == expected.expiries(scheme, modeled)
  expect shown(report, :notices) == expected.notices(scheme, plan)
  expect shown(report, :income) == expected.income(scheme, plan, modeled)
}

test "a stretched report has the model's days, and the gaps and notices that it had" (seed: u64) {
  (scheme, plan) = random_stretching_family(seed)
  (report, stretched) = (render(scheme, plan, Overview(scheme, plan)), StretchModel(scheme, plan))
  modeled = Model(scheme, stretched.plan)
  expect section_count(report) == 7
  expect shown(report, :balance) == expected.balance(scheme, plan, modeled)
  expect shown(report, :refusals) == expected.refusals(scheme, stretched.plan, modeled)
  expect shown(report, :gaps) == expected.gaps(plan, Model(scheme, plan))
  expect shown(report, :expiries) == expected.expiries(scheme, modeled)
  expect shown(report, :notices) == expected.notices(scheme, plan)
  expect shown(report, :income) == expected.income(scheme, stretched.plan, modeled)
  expect shown(report, :stretching) == expected.stretching(scheme, plan, stretched)
}

test "the parents' order is pointed out just when a limit on days together changes who's paid" (
  seed: u64,
) {
  (scheme, drawn) = random_family(seed)
  var plan = drawn, unlimited = copy scheme
  if each(false, true) { plan.parents.reverse() }
  unlimited.together = Together { days: 1_000, before_age_months: 100 }
  overview = Overview(scheme, plan)
  is_limited = overview.timeline.days != Overview(unlimited, plan).timeline.days

  (report, line) =
    (render(scheme, plan, overview), elin_is_first.replace("Elin", plan.parents[0].name))
  expect report.count("is listed first") == if is_limited { 1 } else { 0 }
  expect (shown(report, :refusals).last() == line) == is_limited
}

test "a date with paid leave is in one row for its reason if it's refused, and else in none" (
  seed: u64,
) {
  (scheme, plan) = if each(false, true) {
    random_stretching_family(seed)
  } else {
    random_family(seed)
  }

  overview = Overview(scheme, plan)
  rows = shown(render(scheme, plan, overview), :refusals)
  for who, parent in (overview.stretched?.plan else plan).parents {
    for day in overview.timeline.days {
      leave = model.leave_of(parent, day.date)
      if leave.paid == 0 { continue }
      var reasons = List<Text>()
      for row in rows {
        cells = row.strip_prefix("{parent.name}|{scheme.levels[leave.level].name}|") else continue
        [first, last, _, why] = cells.split('|').list() else panic("a row has six cells")
        if first <= "{day.date}" <= last { reasons.push(why) }
      }

      if day.parents[who].refusal is some(refusal) {
        expect reasons is [only] and only == explanation(refusal.reason)
      } else {
        expect reasons == []
      }
    }
  }
}

expect [1, 11, 12, 13, 24].map(months => age_text(months))
  == ["1 month", "11 months", "1 year", "13 months", "2 years"]
