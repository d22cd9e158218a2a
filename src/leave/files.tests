import random { Rng }
import ./notice { period_for }
import ./samples { example_plan, example_scheme, on }
import ./units { Amount, max_amount }
import ./writing { WrittenFamily }

// Each returns what's wrong with the example once `before` has been replaced in it.
fn scheme_problem(before: Str, after: Str) -> Text {
  _ = read_scheme(example_scheme.replace(before, after)) catch e { return e.message }
  "nothing"
}

fn plan_problem(before: Str, after: Str) -> Text {
  _ = read_plan(example_plan.replace(before, after), read_scheme(example_scheme)) catch e {
    return e.message
  }

  "nothing"
}

test "the example is read into eighths" {
  [elin, jonas] = read_plan(example_plan, read_scheme(example_scheme)).parents
  expect jonas.work.weeks == [[8, 8, 8, 8, 8, 0, 0], [8, 8, 8, 8, 0, 0, 0]]
  expect jonas.day(on("2028-02-03")).leave == Leave { paid: 6, unpaid: 2 }
  expect elin.day(on("2028-08-29")).leave == Leave { paid: 8, level: 1 }
  expect elin.days_off.has(on("2028-08-25")) and not jonas.days_off.has(on("2028-08-25"))
  expect elin.holidays.has(on("2027-12-25")) and jonas.holidays.has(on("2027-12-25"))
  expect not elin.days_off.has(on("2027-12-25")) and not elin.holidays.has(on("2028-08-25"))
}

test "a random family reads back from its files" (seed: u64) {
  family = WrittenFamily(seed, has_stretch: each(false, true))
  expect read_scheme(family.scheme_json) == family.scheme
  expect read_plan(family.plan_json, family.scheme) == family.plan
}

test "work takes turns from the week of first_work_week, and leave from the week of from" {
  text = example_plan
    .replace(`"first_work_week": "2027-06-07"`, `"first_work_week": "2027-06-17"`)
    .replace(`"2027-06-27"`, `"2027-06-20"`)
    .replace(`[{"mon-fri": {"paid": 1}}]`, `[{"mon": {"paid": 1}}, {"mon": {"paid": 0.5}}]`)
  jonas = read_plan(text, read_scheme(example_scheme)).parents[1]
  expect ["2027-06-11", "2027-06-18"].map(friday => Int(jonas.day(on(friday)).usual)) == [0, 8]
  expect ["2027-06-07", "2027-06-14"].map(monday => Int(jonas.day(on(monday)).leave.paid)) == [8, 4]
}

test "periods may be written in any order" {
  expect plan_problem(`"2027-06-07", "to": "2027-06-27"`, `"2029-06-07", "to": "2029-06-27"`)
    == "nothing"
}

test "a scheme's mistakes are named" {
  expect scheme_problem("flat", "Income") == `level "Income" is named twice`
  expect scheme_problem(`{"Region`, `{"region skåne": {"days": 1}, "Region`)
    == `employer "Region Skåne" is named twice`
  expect scheme_problem("210", "-1") == `line 6: "levels[0].shared_days": must be 0 to 10000000`
  expect scheme_problem("77.6", "100.01").starts_with(`line 7: "levels[0].pay.percent": `)
  expect scheme_problem("yearly_ceiling", "ceiling")
    .starts_with(`"levels[0].pay": line 7: the name at column 32 isn't allowed here`)
}

test "a scheme with no levels is refused" {
  text = `{"levels": [], "together": {"days": 0, "before_age_months": 1}, "deadlines": [], `
    + `"notice": {"usual": {"days": 0}}}`
  expect read_scheme(text) fails Invalid { message: "line 1: a scheme needs a benefit level" }
}

test "mistakes in a plan's dates are named" {
  expect plan_problem("2028-10-16", "2027-06-07") == "preschool has to begin after the birth"
  expect plan_problem(`"born": "2027-06-07"`, `"born": "2027-06-08"`)
    == "Elin: leave can't begin before the birth"
  expect plan_problem(`"2028-01-31", "to": "2028-07-30"`, `"2027-06-01", "to": "2027-06-06"`)
    == "Jonas: leave can't begin before the birth"
  expect plan_problem("2028-01-30", "2028-08-28")
    == "Elin: leave from 2028-08-28: it overlaps the leave from 2027-06-07"
  expect plan_problem("2028-01-30", "2027-06-06")
    == "Elin: leave from 2027-06-07: it ends before it begins"
}

test "mistakes in a weekly plan are named" {
  expect plan_problem("1/4", "3/8")
    == "Jonas: leave from 2028-01-31: thu-fri: paid and unpaid leave exceed one day"
  expect plan_problem("flat", "low")
    == `Elin: leave from 2028-08-28: mon-tue: the scheme has no level "low"`
  expect plan_problem("flat", "Flat")
    == `Elin: leave from 2028-08-28: mon-tue: the scheme has no level "Flat"`
  expect plan_problem("mon-tue", "mon-wed")
    == "Elin: leave from 2028-08-28: wed is named twice in one week"
  expect plan_problem("0.5", "0.8").contains("must be a whole number of eighths")
}

test "mistakes in a parent are named" {
  expect plan_problem("Jonas", "Elin") == `parent "Elin" is named twice`
  expect plan_problem("mon-thu", "mån")
    == `Jonas: work: "mån" isn't a list of weekdays, such as mon-wed,fri`
  expect plan_problem(`[{"mon-fri": 1}]`, "[]") == "Elin: work: there has to be at least one week"
  expect plan_problem(`[{"mon-fri": 1}]`, `[{}]`) == "Elin: work: a salary needs some working time"
  expect plan_problem(`"first_work_week": "2027-06-07",`, "")
    == "Jonas: work: several weeks need a first_work_week"
  expect plan_problem(`[{"mon-fri": 1}]`, `[{"mon": 1}, {"tue": 1}, {"wed": 1}]`)
    == "Elin: work: several weeks need a first_work_week"
}

fn stretch_problem(stretch: Str, preschool: Str = "2028-10-16") -> Text {
  plan_problem(`"2028-10-16"`, "\"{preschool}\", \"stretch\": {stretch}")
}

test "mistakes in a stretch are named" {
  expect stretch_problem(`{"keep": {"inkomst": 5}}`)
    == `stretch: keep: the scheme has no level "inkomst"`
  expect stretch_problem(each(`{"keep": {"flat": -1}}`, `{"keep": {"flat": 10000001}}`))
    == `line 3: "stretch.keep.*, line 3": must be 0 to 10000000`
  expect stretch_problem(`{"keep": {"flat": 1.5}}`)
    == `line 3: "stretch.keep.*, line 3": must be a whole number`
  expect stretch_problem(each(`{"monthly_income": -1}`, `{"monthly_income": 1000000000001}`))
    == `line 3: "stretch.monthly_income": must be 0 to 1000000000000`
  expect stretch_problem(`{"kep": {}}`).contains("kep isn't allowed here")
}

test "round_up is true or false" {
  value = each(`"yes"`, `"true"`, "1", "0", "[]", `{}`)
  expect stretch_problem("\{\"round_up\": {value}}")
    == `line 3: "stretch.round_up": must be true or false`
  expect stretch_problem(`{"round_up": null}`) == `line 3: "stretch.round_up": is null`
}

test "a stretch begins on one of the plan's dates, which may go on after preschool has begun" {
  preschool = each("2028-10-16", "2028-01-01")
  expect stretch_problem(`{"from": "2027-06-07"}`, preschool) == "nothing"
  expect stretch_problem(`{"from": "2028-10-15"}`, preschool) == "nothing"
  outside = each("2027-06-06", "2028-10-16")
  expect stretch_problem("\{\"from\": \"{outside}\"}", preschool)
    == "stretch: from: {outside} is outside the plan's dates, 2027-06-07 to 2028-10-15"
}

test "a plan with a stretch has at most 5,000 dates" {
  expect stretch_problem(`{}`, preschool: "2041-02-13") == "nothing"
  expect stretch_problem(`{}`, preschool: "2041-02-14")
    == "stretch: the plan has 5,001 dates, and at most 5,000 can be stretched"
}

test "an amount with a point between its thousands is refused" {
  expect plan_problem("41000", each("41.000", `"41\u002e000"`))
    == `line 12: "parents[0].monthly_salary": `
      + "must be a number from 0 to 1000000000000, with at most 2 digits after the point"
  expect scheme_problem("592000", each("592.000", "592.500"))
    .starts_with(`line 7: "levels[0].pay.yearly_ceiling": `)
}

test "an amount can be as large as the limit, and a larger one is told that limit" {
  expect plan_problem("41000", "{max_amount}") == "nothing"
  expect plan_problem("41000", "{max_amount}.01")
    == "line 12: \"parents[0].monthly_salary\": must be 0 to {max_amount}"
}

// Reads the examples with this field in the flat level's pay, in Elin or in a stretch.
fn amount_read(field: Str, written: Str) -> Amount? {
  member = "\"{field}\": {written}"
  if field is "daily_minimum" | "yearly_ceiling" {
    pay = read_scheme(example_scheme.replace(`"daily_minimum": 180`, member)).levels[1].pay
    return if field == "daily_minimum" { pay.daily_minimum } else { pay.yearly_ceiling }
  }

  scheme = read_scheme(example_scheme)
  if field == "monthly_salary" {
    text = example_plan.replace(`"monthly_salary": 41000`, member)
    return read_plan(text, scheme).parents[0].monthly_salary
  }

  text = example_plan.replace(`"born"`, "\"stretch\": \{{member}}, \"born\"")
  read_plan(text, scheme).stretch?.monthly_income
}

test "every amount is read as written, or refused by name if it has over two decimals" (
  kronor: u32,
  ore: u8,
) {
  field = each("daily_minimum", "yearly_ceiling", "monthly_salary", "monthly_income")
  (places, quote) = (each(0, 1, 2, 3, 4, 20), each("", `"`))
  decimals = "{(ore % 100).zero_pad(2)}{"0".repeat(18)}".first_bytes(places)
  written = "{quote}{kronor}{if places == 0 { "" } else { "." }}{decimals}{quote}"
  amount = amount_read(field, written) catch e {
    expect places > 2 and e.message.contains(field)
    return
  }

  expect places <= 2
  expect amount?.text() == "{kronor}.{decimals.pad_end(2, '0')}"
}

test "an optional amount may be null" {
  expect amount_read(each("yearly_ceiling", "monthly_income"), "null") is none
}

test "percentages and fractions may have more than two decimals" {
  scheme = read_scheme(example_scheme)
  expect read_scheme(example_scheme.replace("77.6", each("77.600", `"77.6000"`))) == scheme
  expect read_plan(example_plan.replace("0.5", each("0.500", `"0.5000"`)), scheme)
    == read_plan(example_plan, scheme)
}

test "a salary can be for working every other week" {
  expect plan_problem(`{"mon-thu": 1}`, `{}`) == "nothing"
}

const separators: List<Text> = [
  "",
  " ",
  "  ",
  "\u{a0}",
  "\u{202f}",
  "\u{200b}",
  "\u{ad}",
  "-",
  "–",
  "'",
  "’",
  "´",
  ".",
  " & ",
]

// Types a name with any capitals, either form of its accents, and anything between its words.
fn typed(edit rng: Rng, name: Str) -> Text {
  var text = separators[rng.below(separators.size)]
  for word in name.words() {
    cased = if rng.below(2) == 0 { unicode.upper(word) } else { unicode.lower(word) }
    text.add(if rng.below(2) == 0 { unicode.nfd(cased) } else { cased })
    text.add(separators[rng.below(separators.size)])
  }

  text
}

test "an employer is known by the letters and digits of its name, however it's typed" (seed: u64) {
  var rng = random.new(seed)
  names: List<Text> = ["Region Skåne", "Region Skäne", "Region", "L Oréal", "TV 3", "TV 4"]
  for listed in names {
    for own in names {
      (by_office, by_parent) = (typed(edit rng, listed), typed(edit rng, own))
      rules = read_scheme(example_scheme.replace("Region Skåne", by_office)).notice
      expect period_for(rules, by_parent) == :months(if own == listed { 3 } else { 2 })

      // If a scheme listed it twice, one of its periods would be passed over.
      both = "{by_parent}\": \{\"days\": 1}, \"{by_office}"
      problem = scheme_problem("Region Skåne", both)
      if by_parent == by_office {
        expect problem == `line 13: "notice.employers.*, line 13": appears twice`
      } else if own == listed {
        expect problem == "employer \"{by_office}\" is named twice"
      } else {
        expect problem == "nothing"
      }
    }
  }
}
