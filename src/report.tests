// Takes random families from their files to the report, and compares every cell with the model.
import ./leave/families { later, random_family, random_stretching_family }
import ./leave/files
import ./leave/model { Model }
import ./leave/samples { example_plan, example_scheme }
import ./leave/scheme { Together }
import ./leave/stretch_model { StretchModel }
import ./leave/writing { WrittenFamily }
import ./report/expected { elin_is_first }
import ./report/fixtures { Family, Worker, paid_weekdays, period, unpaid_weekdays }
import ./report/reading { report_from, section_count, shown }

test "a random family's report says what the model does" (seed: u64) {
  WrittenFamily { scheme, plan, scheme_json, plan_json } = WrittenFamily(seed)
  (report, modeled) = (report_from(scheme_json, plan_json), Model(scheme, plan))
  expect section_count(report) == 6
  expect shown(report, :balance) == expected.balance(scheme, plan, modeled)
  expect shown(report, :refusals) == expected.refusals(scheme, plan, modeled)
  expect shown(report, :gaps) == expected.gaps(plan, modeled)
  expect shown(report, :expiries) == expected.expiries(scheme, modeled)
  expect shown(report, :notices) == expected.notices(scheme, plan)
  expect shown(report, :income) == expected.income(scheme, plan, modeled)
}

test "a stretched report has the model's days, and the gaps and notices that it had" (seed: u64) {
  (scheme, plan) = random_stretching_family(seed)
  (report, stretched) = (render(scheme, plan, Overview(scheme, plan)), StretchModel(scheme, plan))
  modeled = Model(scheme, stretched.plan)
  expect section_count(report) == 7
  expect shown(report, :balance) == expected.balance(scheme, plan, modeled)
  expect shown(report, :refusals) == expected.refusals(scheme, stretched.plan, modeled)
  expect shown(report, :gaps) == expected.gaps(plan, Model(scheme, plan))
  expect shown(report, :expiries) == expected.expiries(scheme, modeled)
  expect shown(report, :notices) == expected.notices(scheme, plan)
  expect shown(report, :income) == expected.income(scheme, stretched.plan, modeled)
  expect shown(report, :stretching) == expected.stretching(scheme, plan, stretched)
}

// By the example's report, Elin draws 173 income days and 12 flat ones, and Jonas draws 142 1/2.
test "reserved days expire in their own parent's column, even when no shared ones do" {
  scheme = example_scheme
    .replace(`"reserved_days_each": 90`, `"reserved_days_each": 200`)
    .replace("210", "0")
    .replace(`"age_months": 48, "keep_days": 96`, `"age_months": 18, "keep_days": 70`)
  expect shown(report_from(scheme, example_plan), :expiries)[1..] == [
    "draw before|age|level|for Elin|for Jonas|for either",
    "2028-12-07|18 months|income|0|14 1/2|0",
    "2028-12-07|18 months|flat|0|0|78",
    "2039-06-07|12 years|income|27|43|0",
  ]
}

test "a notice is shown in its own unit" {
  scheme =
    example_scheme.replace(`{"months": 2}`, `{"weeks": 2}`).replace(`{"months": 3}`, `{"days": 1}`)
  expect shown(report_from(scheme, example_plan), :notices)[2..4] == [
    "2027-05-24|Elin|Klang Hörsel AB|2 weeks|2027-06-07|2028-01-28",
    "2027-06-06|Jonas|Region Skåne|1 day|2027-06-07|2027-06-25",
  ]
}

test "a July of vacation in the middle of leave draws no days, and has its whole salary" {
  plan = example_plan.replace(`34500,`, `34500, "days_off": ["2028-07-03..2028-07-30"],`)
  july = shown(report_from(example_scheme, plan), :income).filter(row => row.starts_with("2028-07"))
  expect july == ["2028-07|0|0.00|41000.00|0|0.00|34500.00|75500.00"]
}

test "a week of vacation has no leave, even at its weekend, and doesn't split the notice" {
  half_paid = `{"mon-sun": {"paid": 0.5, "unpaid": 0.5}}`
  leave = [period("2027-06-07", "2027-06-27", [paid_weekdays, half_paid])]
  report = Family { elin: Worker { days_off: `"2027-06-14..2027-06-20"`, leave } }.report()
  expect shown(report, :balance)[0] == "Days at the end of 2027-06-27"
  expect shown(report, :gaps) == ["Gaps in care before preschool on 2027-06-28: none"]
  expect shown(report, :notices)[2..] == ["2027-04-07|Elin|Klang|2 months|2027-06-07|2027-06-25"]
  expect shown(report, :income)[2..] == ["2027-06|10|8000.00|24000.00|0|0.00|44000.00|76000.00"]
}

test "no notice begins or ends on vacation, and a period that's all vacation has none" {
  elin = Worker {
    days_off: `"2027-06-07..2027-06-09", "2027-06-25"`,
    leave: [period("2027-06-07", "2027-06-27", [paid_weekdays])],
  }

  jonas = Worker {
    days_off: `"2027-06-14..2027-06-18"`,
    leave: [period("2027-06-14", "2027-06-18", [paid_weekdays])],
  }

  report = Family { elin, jonas }.report()
  expect shown(report, :balance)[5] == "Taken together: 0 of 5"
  expect shown(report, :notices)[2..] == ["2027-04-10|Elin|Klang|2 months|2027-06-10|2027-06-24"]
  expect shown(report, :income)[2..] == ["2027-06|11|8800.00|22000.00|0|0.00|44000.00|74800.00"]
}

test "leave on a holiday is drawn and costs salary, unless the date is vacation too" {
  elin = Worker {
    days_off: `"2027-06-24..2027-06-25"`,
    leave: [period("2027-06-07", "2027-06-27", [paid_weekdays])],
  }

  report = Family { holidays: `"2027-06-07", "2027-06-25"`, elin }.report()
  expect shown(report, :notices)[2..] == ["2027-04-07|Elin|Klang|2 months|2027-06-07|2027-06-23"]
  expect shown(report, :income)[2..] == ["2027-06|13|10400.00|18000.00|0|0.00|44000.00|72400.00"]
}

test "vacation is neither refused nor taken together" {
  elin = Worker {
    days_off: `"2027-06-07..2027-06-09", "2027-06-24..2027-06-25"`,
    leave: [period("2027-06-07", "2027-06-27", [paid_weekdays])],
  }

  jonas = Worker {
    employer: "Verket",
    leave: [period("2027-06-07", "2027-06-13", [paid_weekdays])],
  }

  report = Family { reserved_days_each: 8, shared_days: 0, together: 3, elin, jonas }.report()
  expect shown(report, :balance)[5] == "Taken together: 2 of 3"
  expect shown(report, :refusals)[2..]
    == ["Elin|income|2027-06-22|2027-06-23|2|their own and the shared days are gone"]
  expect shown(report, :notices)[2..] == [
    "2027-04-07|Jonas|Verket|2 months|2027-06-07|2027-06-11",
    "2027-04-10|Elin|Klang|2 months|2027-06-10|2027-06-23",
  ]
  expect shown(report, :income)[2..] == ["2027-06|8|6400.00|24000.00|5|4000.00|34000.00|68400.00"]
}

// The example's unpaid days, once each parent has these periods too.
fn refusals_with(elin: [Text], jonas: [Text]) -> List<Text> {
  list = `"leave": [`
  [start, between, end] = example_plan.split_text(list).list() else panic("there are two parents")
  plan = "{start}{list}{elin.join(",")},{between}{list}{jonas.join(",")},{end}"
  shown(report_from(example_scheme, plan), :refusals)[2..]
}

test "a parent who's refused for being listed second is told so" {
  flat = period("2029-07-02", "2029-07-27", [`{"mon-fri": {"level": "flat", "paid": 1}}`])
  expect refusals_with([flat], [period("2029-07-02", "2029-07-27", [paid_weekdays])]) == [
    "Jonas|income|2029-07-02|2029-07-27|20|the child is too old for days together",
    elin_is_first,
  ]
}

test "the parents' order is pointed out just when a limit on days together changes who's paid" (
  seed: u64,
) {
  (scheme, drawn) = random_family(seed)
  var plan = drawn, unlimited = copy scheme
  if each(false, true) { plan.parents.reverse() }
  unlimited.together = Together { days: 1_000, before_age_months: 100 }
  overview = Overview(scheme, plan)
  is_limited = overview.timeline.days != Overview(unlimited, plan).timeline.days

  (report, line) =
    (render(scheme, plan, overview), elin_is_first.replace("Elin", plan.parents[0].name))
  expect report.count("is listed first") == if is_limited { 1 } else { 0 }
  expect (shown(report, :refusals).last() == line) == is_limited
}

test "the first parent's name has its control characters made harmless under the unpaid days" {
  scheme = example_scheme.replace(`"days": 60`, `"days": 10`)
  plan = example_plan.replace("Elin", `A\u001b\nB`)
  expect shown(report_from(scheme, plan), :refusals).last()
    == elin_is_first.replace("Elin", "A\u{fffd}\u{fffd}B")
}

test "a row of unpaid days doesn't span paid ones" {
  both = ["2028-12-27", "2029-07-02"].map(date => period(date, date, [paid_weekdays]))
  expect refusals_with(both, both + [period("2029-03-05", "2029-03-30", [paid_weekdays])]) == [
    "Jonas|income|2028-12-27|2028-12-27|1|the child is too old for days together",
    "Jonas|income|2029-07-02|2029-07-02|1|the child is too old for days together",
    elin_is_first,
  ]
}

test "a row goes on past another level's leave and a day that's paid in part" {
  dates = ["2027-06-07", "2027-06-21", "2027-06-28", "2027-07-07"]
  both = dates.map(date => period(date, date, [paid_weekdays]))
  elin = both + [period("2027-06-23", "2027-06-23", [`{"mon-fri": {"paid": 0.5}}`])]
  jonas = both + [
    period("2027-06-14", "2027-06-18", [paid_weekdays]),
    period("2027-06-22", "2027-06-22", [`{"mon-fri": {"paid": 1, "level": "flat"}}`]),
    period("2027-06-23", "2027-06-23", [paid_weekdays]),
  ]

  report = Family {
    has_flat_level: true,
    together: 0,
    together_months: 1,
    elin: Worker { leave: elin },
    jonas: Worker { leave: jonas },
  }.report()

  expect report.contains("""
    parent  level   first       last         days  why
    Jonas   income  2027-06-07  2027-06-07      1  the days together are used up
    Jonas   income  2027-06-21  2027-06-28  2 1/2  the days together are used up
    Jonas   income  2027-07-07  2027-07-07      1  the child is too old for days together
    {elin_is_first}

    Gaps in care
    """)
}

test "a row goes on past weekends, vacation and unpaid leave" {
  var weeks: List<Str> = [paid_weekdays]
  (days_off, has_unpaid_week, count) =
    each(("", false, 12), (`"2027-06-14..2027-06-18"`, false, 7), ("", true, 7))
  if has_unpaid_week { weeks.push(unpaid_weekdays) }

  jonas = Worker { days_off, leave: [period("2027-06-07", "2027-06-27", weeks)] }
  family = Family { reserved_days_each: 3, shared_days: 0, jonas }
  expect shown(family.report(), :refusals)[2..]
    == ["Jonas|income|2027-06-10|2027-06-25|{count}|their own and the shared days are gone"]
}

test "a date with paid leave is in one row for its reason if it's refused, and else in none" (
  seed: u64,
) {
  (scheme, plan) = if each(false, true) {
    random_stretching_family(seed)
  } else {
    random_family(seed)
  }

  overview = Overview(scheme, plan)
  rows = shown(render(scheme, plan, overview), :refusals)
  for who, parent in (overview.stretched?.plan else plan).parents {
    for day in overview.timeline.days {
      leave = model.leave_of(parent, day.date)
      if leave.paid == 0 { continue }
      var reasons = List<Text>()
      for row in rows {
        cells = row.strip_prefix("{parent.name}|{scheme.levels[leave.level].name}|") else continue
        [first, last, _, why] = cells.split('|').list() else panic("a row has six cells")
        if first <= "{day.date}" <= last { reasons.push(why) }
      }

      if day.parents[who].refusal is some(refusal) {
        expect reasons is [only] and only == explanation(refusal.reason)
      } else {
        expect reasons == []
      }
    }
  }
}

test "a misspelled or blank employer keeps the usual date, and is pointed out" {
  employer = each("Region Skane", "")
  notices =
    shown(report_from(example_scheme, example_plan.replace("Region Skåne", employer)), :notices)
  expect notices[3].starts_with("2027-04-07|Jonas|")
  expect notices.last()
    == "Jonas gets the usual notice: the scheme lists \"Region Skåne\", but not \"{employer}\"."
}

test "however an employer is mistyped, its parent gets either the right date or a warning" (
  kept_start: u8,
  typo: Text,
  kept_end: u8,
) {
  (scheme, name) = (files.read_scheme(example_scheme), "Region Skåne")
  var plan = files.read_plan(example_plan, scheme)
  plan.parents[1].employer =
    "{name.first_bytes(kept_start % 14)}{typo}{name.last_bytes(kept_end % 14)}"
  notices = shown(render(scheme, plan, Overview(scheme, plan)), :notices)
  is_in_time = notices[2].starts_with("2027-03-07|Jonas|")
  warnings = notices.count(line => line.starts_with("Jonas gets the usual notice"))
  expect warnings == if is_in_time { 0 } else { 1 }
}

test "a warning gives every listed employer in order, even one that has the usual period" {
  report = Family {
    employers: `{"Region Skåne": {"months": 3}, "Klang Hörsel AB": {"months": 2}}`,
    elin: Worker {
      employer: "klang hörsel ab",
      leave: [period("2027-06-07", "2027-06-20", [paid_weekdays])],
    },
    jonas: Worker {
      employer: "Region Skane",
      leave: [period("2027-06-21", "2027-06-27", [paid_weekdays])],
    },
  }.report()

  expect shown(report, :notices)[2..] == [
    "2027-04-07|Elin|klang hörsel ab|2 months|2027-06-07|2027-06-18",
    "2027-04-21|Jonas|Region Skane|2 months|2027-06-21|2027-06-25",
    `Jonas gets the usual notice: the scheme lists "Region Skåne", "Klang Hörsel AB", `
      + `but not "Region Skane".`,
  ]
}

test "each parent is warned once, in the plan's order" {
  twice = [
    period("2027-06-07", "2027-06-13", [paid_weekdays]),
    period("2027-06-21", "2027-06-27", [paid_weekdays]),
  ]
  report = Family {
    employers: `{"Region Skåne": {"months": 3}}`,
    elin: Worker { leave: [period("2027-06-14", "2027-06-20", [paid_weekdays])] },
    jonas: Worker { employer: "", leave: twice },
  }.report()

  expect shown(report, :notices)[2..] == [
    "2027-04-07|Jonas|2 months|2027-06-07|2027-06-11",
    "2027-04-14|Elin|Klang|2 months|2027-06-14|2027-06-18",
    "2027-04-21|Jonas|2 months|2027-06-21|2027-06-25",
    `Elin gets the usual notice: the scheme lists "Region Skåne", but not "Klang".`,
    `Jonas gets the usual notice: the scheme lists "Region Skåne", but not "".`,
  ]
}

test "a parent who has no notice gets no warning" {
  elin = Worker { leave: [period("2027-06-07", "2027-06-27", [paid_weekdays])] }
  jonas = Worker {
    employer: "Verket",
    days_off: `"2027-06-07..2027-06-11"`,
    leave: [period("2027-06-07", "2027-06-13", [paid_weekdays])],
  }

  report = Family { employers: `{"Klang": {"weeks": 6}}`, elin, jonas }.report()
  expect shown(report, :notices)[2..] == ["2027-04-26|Elin|Klang|6 weeks|2027-06-07|2027-06-25"]
  expect shown(report, :income)[2..] == ["2027-06|15|12000.00|14000.00|0|0.00|44000.00|70000.00"]
}

test "every name in a warning has its control characters made harmless" {
  scheme = example_scheme.replace("Region Skåne", `A\nB`)
  plan = example_plan.replace("Elin", `C\u001bD`).replace("Klang Hörsel AB", `E\u202eF`)
  expect shown(report_from(scheme, plan), :notices)[7].replace("\u{fffd}", "?")
    == `C?D gets the usual notice: the scheme lists "A?B", but not "E?F".`
}

expect [1, 11, 12, 13, 24].map(months => age_text(months))
  == ["1 month", "11 months", "1 year", "13 months", "2 years"]
