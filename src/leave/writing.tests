// Writes a family's files as README.md describes them, choosing at random among the ways to say the
// same thing. It shares no types with the readers.
import random { Rng }
import time { Date }
import ./families { later, random_family, random_stretching_family }
import ./plan { Leave, Parent, Period, Plan, Stretch }
import ./scheme { Level, NoticePeriod, Scheme }

pub data WrittenFamily { scheme: Scheme, plan: Plan, scheme_json: Text, plan_json: Text }

pub fn WrittenFamily.new(seed: u64, has_stretch: Bool = false) -> WrittenFamily {
  (scheme, drawn) = if has_stretch { random_stretching_family(seed) } else { random_family(seed) }
  var plan = drawn, rng = random.new(seed)
  for edit parent in plan.parents {
    // A file can't give a salary to someone who never works.
    if parent.work.weeks.all(week => week == [0; 7]) { parent.monthly_salary = 0 }
  }

  plan_json = plan_text(edit rng, plan, scheme.levels)
  WrittenFamily { scheme, plan, scheme_json: scheme_text(scheme), plan_json }
}

// Leaves out the members that have no value.
fn object(members: [(Text, Text)]) -> Text {
  given = members.filter(((_, value)) => not value.is_empty())
  "\{{given.map(((name, value)) => "{quoted(name)}: {value}").join(", ")}}"
}

fn array(items: [Text]) -> Text { "[{items.join(", ")}]" }
fn quoted(text: Str) -> Text { "\"{text}\"" }

fn scheme_text(scheme: Scheme) -> Text {
  employers = scheme.notice.employers.map((name, ahead) => (name, notice_period_text(ahead)))
  object([
    ("levels", array(scheme.levels.map(level_text))),
    (
      "together",
      object([
        ("days", "{scheme.together.days}"),
        ("before_age_months", "{scheme.together.before_age_months}"),
      ]),
    ),
    (
      "deadlines",
      array(scheme.deadlines.map(deadline => object([
        ("age_months", "{deadline.age_months}"),
        ("keep_days", "{deadline.keep_days}"),
      ]))),
    ),
    (
      "notice",
      object([
        ("usual", notice_period_text(scheme.notice.usual)),
        ("employers", if employers.is_empty() { "" } else { object(employers) }),
      ]),
    ),
  ])
}

fn level_text(level: Level) -> Text {
  pay = level.pay
  object([
    ("name", quoted(level.name)),
    ("reserved_days_each", "{level.reserved_days_each}"),
    ("shared_days", "{level.shared_days}"),
    (
      "pay",
      object([
        ("percent", if pay.percent == 0 { "" } else { "{pay.percent}" }),
        ("yearly_ceiling", if pay.yearly_ceiling is some(ceiling) { "{ceiling}" } else { "" }),
        ("daily_minimum", if pay.daily_minimum == 0 { "" } else { "{pay.daily_minimum}" }),
      ]),
    ),
  ])
}

fn notice_period_text(ahead: NoticePeriod) -> Text {
  match ahead {
    :months(count) => object([("months", "{count}")])
    :weeks(count) => object([("weeks", "{count}")])
    :days(count) => object([("days", "{count}")])
  }
}

fn plan_text(edit rng: Rng, plan: Plan, levels: [Level]) -> Text {
  object([
    ("born", quoted("{plan.born}")),
    ("preschool", quoted("{plan.preschool}")),
    ("holidays", dates_text(plan.parents[0].holidays)),
    ("parents", array(plan.parents.map(each => parent_text(edit rng, each, plan.born, levels)))),
    ("stretch", if plan.stretch is some(asked) { stretch_text(asked, levels) } else { "" }),
  ])
}

fn stretch_text(asked: Stretch, levels: [Level]) -> Text {
  keep = asked.keep.map((level, days) => (levels[level].name, "{days}"))
  object([
    ("monthly_income", if asked.monthly_income is some(enough) { "{enough}" } else { "" }),
    ("keep", if keep.is_empty() { "" } else { object(keep) }),
    ("from", if asked.from is some(from) { quoted("{from}") } else { "" }),
    ("round_up", if asked.round_up { "true" } else { "" }),
  ])
}

fn parent_text(edit rng: Rng, parent: Parent, born: Date, levels: [Level]) -> Text {
  work = parent.work.weeks.map(week => week_text(week, 0, part => fraction_text(edit rng, part)))
  needs_no_date = work.size == 1 and parent.work.anchor == born
  var periods = parent.periods.map(period => period_text(edit rng, period, levels))
  rng.shuffle(edit periods)
  object([
    ("name", quoted(parent.name)),
    ("employer", quoted(parent.employer)),
    ("monthly_salary", "{parent.monthly_salary}"),
    ("work", array(work)),
    ("first_work_week", if needs_no_date { "" } else { quoted("{parent.work.anchor}") }),
    ("days_off", dates_text(parent.days_off)),
    ("leave", if periods.is_empty() { "" } else { array(periods) }),
  ])
}

fn period_text(edit rng: Rng, period: Period, levels: [Level]) -> Text {
  weeks = period.leave.weeks.map(week => {
    week_text(week, Leave {}, leave => leave_text(edit rng, leave, levels))
  })

  object([
    ("from", quoted("{period.from}")),
    ("to", quoted("{period.to}")),
    ("weeks", array(weeks)),
  ])
}

fn leave_text(edit rng: Rng, leave: Leave, levels: [Level]) -> Text {
  names_level = leave.level > 0 or rng.below(2) == 0
  object([
    ("paid", if leave.paid == 0 { "" } else { fraction_text(edit rng, leave.paid) }),
    ("unpaid", if leave.unpaid == 0 { "" } else { fraction_text(edit rng, leave.unpaid) }),
    ("level", if names_level { quoted(levels[leave.level].name) } else { "" }),
  ])
}

fn fraction_text(edit rng: Rng, eighths: Int) -> Text {
  if rng.below(2) == 0 { quoted("{eighths}/8") } else { "{F64(eighths) / 8.0}" }
}

const weekdays: List<Text> = ["mon", "tue", "wed", "thu", "fri", "sat", "sun"]

// Weekdays that are alike share a member, as in "mon-wed,fri".
fn week_text<T: Plain + Equal>(week: [T; 7], unnamed: T, day_text: fn(T) -> Text) -> Text {
  runs = [0, 1, 2, 3, 4, 5, 6].chunks_by(day => week[day]).list()
  var members = List<(Text, Text)>()
  for day, value in week {
    if value == unnamed or week[..day].has(value) { continue }
    names = runs
      .filter(run => week[run[0]] == value)
      .map(run => { run_text(run.map(each => weekdays[each]), "-") })

    members.push((names.join(","), day_text(value)))
  }

  object(members)
}

fn dates_text(dates: Set<Date>) -> Text {
  var runs = List<Text>(), run = List<Text>()
  for date in dates.keys().sorted() {
    run.push("{date}")
    if not dates.has(later(date, 1)) { runs.push(quoted(run_text(replace(edit run, []), ".."))) }
  }

  if runs.is_empty() { "" } else { array(runs) }
}

fn run_text(run: [Text], separator: Str) -> Text {
  if run.size == 1 { run[0] } else { "{run[0]}{separator}{run[run.size - 1]}" }
}
