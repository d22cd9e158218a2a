// Worked cases of notices, and of the warning about an employer that isn't listed.
import ../leave/files
import ../leave/overview { Overview }
import ../leave/samples { example_plan, example_scheme }
import ../report { render }
import ./fixtures { Family, Worker, paid_weekdays, period }
import ./reading { report_from, shown }

test "a notice is shown in its own unit" {
  scheme =
    example_scheme.replace(`{"months": 2}`, `{"weeks": 2}`).replace(`{"months": 3}`, `{"days": 1}`)
  expect shown(report_from(scheme, example_plan), :notices)[2..4] == [
    "2027-05-24|Elin|Klang Hörsel AB|2 weeks|2027-06-07|2028-01-28",
    "2027-06-06|Jonas|Region Skåne|1 day|2027-06-07|2027-06-25",
  ]
}

test "a notice is counted back to the end of February, or in days" {
  report = Family {
    employers: `{"Örat AB": {"days": 10}}`,
    born: "2027-04-30",
    preschool: "2027-05-04",
    elin: Worker { leave: [period("2027-04-30", "2027-04-30", [paid_weekdays])] },
    jonas: Worker {
      employer: "ÖRAT A.B.",
      leave: [period("2027-05-03", "2027-05-03", [paid_weekdays])],
    },
  }.report()

  expect shown(report, :notices)[2..] == [
    "2027-02-28|Elin|Klang|2 months|2027-04-30|2027-04-30",
    "2027-04-23|Jonas|ÖRAT A.B.|10 days|2027-05-03|2027-05-03",
    `Elin gets the usual notice: the scheme lists "Örat AB", but not "Klang".`,
  ]
}

test "a misspelled or blank employer keeps the usual date, and is pointed out" {
  employer = each("Region Skane", "")
  notices =
    shown(report_from(example_scheme, example_plan.replace("Region Skåne", employer)), :notices)
  expect notices[3].starts_with("2027-04-07|Jonas|")
  expect notices.last()
    == "Jonas gets the usual notice: the scheme lists \"Region Skåne\", but not \"{employer}\"."
}

test "however an employer is mistyped, its parent gets either the right date or a warning" (
  kept_start: u8,
  typo: Text,
  kept_end: u8,
) {
  (scheme, name) = (files.read_scheme(example_scheme), "Region Skåne")
  var plan = files.read_plan(example_plan, scheme)
  plan.parents[1].employer =
    "{name.first_bytes(kept_start % 14)}{typo}{name.last_bytes(kept_end % 14)}"
  notices = shown(render(scheme, plan, Overview(scheme, plan)), :notices)
  is_in_time = notices[2].starts_with("2027-03-07|Jonas|")
  warnings = notices.count(line => line.starts_with("Jonas gets the usual notice"))
  expect warnings == if is_in_time { 0 } else { 1 }
}

test "a warning gives every listed employer in order, even one that has the usual period" {
  report = Family {
    employers: `{"Region Skåne": {"months": 3}, "Klang Hörsel AB": {"months": 2}}`,
    elin: Worker {
      employer: "klang hörsel ab",
      leave: [period("2027-06-07", "2027-06-20", [paid_weekdays])],
    },
    jonas: Worker {
      employer: "Region Skane",
      leave: [period("2027-06-21", "2027-06-27", [paid_weekdays])],
    },
  }.report()

  expect shown(report, :notices)[2..] == [
    "2027-04-07|Elin|klang hörsel ab|2 months|2027-06-07|2027-06-18",
    "2027-04-21|Jonas|Region Skane|2 months|2027-06-21|2027-06-25",
    `Jonas gets the usual notice: the scheme lists "Region Skåne", "Klang Hörsel AB", `
      + `but not "Region Skane".`,
  ]
}

test "each parent is warned once, in the plan's order" {
  twice = [
    period("2027-06-07", "2027-06-13", [paid_weekdays]),
    period("2027-06-21", "2027-06-27", [paid_weekdays]),
  ]
  report = Family {
    employers: `{"Region Skåne": {"months": 3}}`,
    elin: Worker { leave: [period("2027-06-14", "2027-06-20", [paid_weekdays])] },
    jonas: Worker { employer: "", leave: twice },
  }.report()

  expect shown(report, :notices)[2..] == [
    "2027-04-07|Jonas|2 months|2027-06-07|2027-06-11",
    "2027-04-14|Elin|Klang|2 months|2027-06-14|2027-06-18",
    "2027-04-21|Jonas|2 months|2027-06-21|2027-06-25",
    `Elin gets the usual notice: the scheme lists "Region Skåne", but not "Klang".`,
    `Jonas gets the usual notice: the scheme lists "Region Skåne", but not "".`,
  ]
}

test "a parent who has no notice gets no warning" {
  elin = Worker { leave: [period("2027-06-07", "2027-06-27", [paid_weekdays])] }
  jonas = Worker {
    employer: "Verket",
    days_off: `"2027-06-07..2027-06-11"`,
    leave: [period("2027-06-07", "2027-06-13", [paid_weekdays])],
  }

  report = Family { employers: `{"Klang": {"weeks": 6}}`, elin, jonas }.report()
  expect shown(report, :notices)[2..] == ["2027-04-26|Elin|Klang|6 weeks|2027-06-07|2027-06-25"]
  expect shown(report, :income)[2..] == ["2027-06|15|12000.00|14000.00|0|0.00|44000.00|70000.00"]
}

test "every name in a warning has its control characters made harmless" {
  scheme = example_scheme.replace("Region Skåne", `A\nB`)
  plan = example_plan.replace("Elin", `C\u001bD`).replace("Klang Hörsel AB", `E\u202eF`)
  expect shown(report_from(scheme, plan), :notices)[7].replace("\u{fffd}", "?")
    == `C?D gets the usual notice: the scheme lists "A?B", but not "E?F".`
}
