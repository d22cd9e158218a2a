// Writes an overview as plain text.
import time { Date }
import ./leave/account { Pot }
import ./leave/care { Gap }
import ./leave/income { Month }
import ./leave/notation { Weekday }
import ./leave/notice { Notice }
import ./leave/overview { Overview }
import ./leave/plan { Parent, Plan }
import ./leave/scheme { NoticePeriod, NoticeRules, Scheme }
import ./leave/timeline { Day, Expiry, Reason, Timeline }
import ./leave/units { Eighths, days_text, full_day }
import ./refusals { RefusedDays, refused_days }
import ./report/layout { Row, section }
import ./report/stretching { stretching_section }

pub fn render(scheme: Scheme, plan: Plan, overview: Overview) -> Text {
  var sections: List<Text> = [
    balance_section(scheme, plan, overview.timeline),
    refusals_section(scheme, plan, overview.timeline.days),
    gaps_section(plan.preschool, overview.gaps),
    expiries_section(scheme, plan, overview.timeline.expiries),
    notices_section(scheme.notice, plan, overview.notices),
    income_section(plan, overview.months),
  ]

  if plan.stretch is some(asked) and overview.stretched is some(stretched) {
    sections.push(stretching_section(scheme, plan, asked, stretched, overview.months))
  }

  sections.join("\n")
}

fn balance_section(scheme: Scheme, plan: Plan, timeline: Timeline) -> Text {
  [first, second] = plan.parents
  ledger = timeline.ledger
  var rows = List<Row>()
  for at, account in ledger.accounts {
    level = scheme.levels[at].name
    rows.push(pot_row(level, first.name, account.reserved[0], [account.reserved[0].used, 0]))
    rows.push(pot_row(level, second.name, account.reserved[1], [0, account.reserved[1].used]))
    rows.push(pot_row(level, "either", account.shared, account.shared_used_by))
  }

  section(
    "Days at the end of {plan.last_day()}",
    [
      "level",
      "for",
      "entitlement",
      "{first.name} drew",
      "{second.name} drew",
      "remaining",
      "expired",
    ],
    [:left, :left, :right, :right, :right, :right, :right],
    rows,
    footnotes: [
      "Taken together: {days_text(ledger.together)} of {days_text(ledger.together_limit)}",
    ],
  )
}

fn pot_row(level: Str, owner: Str, pot: Pot, used_by: [Eighths; 2]) -> Row {
  [
    level,
    owner,
    days_text(pot.entitlement),
    days_text(used_by[0]),
    days_text(used_by[1]),
    days_text(pot.remaining),
    days_text(pot.expired),
  ]
}

fn refusals_section(scheme: Scheme, plan: Plan, days: [Day]) -> Text {
  refused = refused_days(days)
  var footnotes = List<Text>()
  if refused.any(each => is_limit_on_together(each.reason)) {
    first = plan.parents[0].name
    footnotes.push("{first} is listed first in the plan, and so is paid first when both can't be.")
  }

  section(
    "Planned days that won't be paid",
    ["parent", "level", "first", "last", "days", "why"],
    [:left, :left, :left, :left, :right],
    refused.map(each => refusals_row(scheme, plan, each)),
    footnotes,
  )
}

fn refusals_row(scheme: Scheme, plan: Plan, refused: RefusedDays) -> Row {
  [
    plan.parents[refused.who].name,
    scheme.levels[refused.level].name,
    "{refused.first}",
    "{refused.last}",
    days_text(refused.amount),
    explanation(refused.reason),
  ]
}

fn is_limit_on_together(reason: Reason) -> Bool {
  reason is :no_days_together_left | :too_old_for_together
}

table explanation(reason: Reason) -> Str {
  :no_days_left          => "their own and the shared days are gone"
  :no_days_together_left => "the days together are used up"
  :too_old_for_together  => "the child is too old for days together"
}

fn gaps_section(preschool: Date, gaps: [Gap]) -> Text {
  section(
    "Gaps in care before preschool on {preschool}",
    ["week of", "days", "uncovered"],
    [:left, :right],
    gaps.chunks_by(gap => gap.date.monday()).map(gaps_row),
  )
}

fn gaps_row(week: [Gap]) -> Row {
  total = week.sum(gap => Int(gap.amount))
  ["{week[0].date.monday()}", days_text(total), week.map(gap_text).join(", ")]
}

fn gap_text(gap: Gap) -> Text {
  weekday = Weekday.all[gap.date.weekday() - 1].name
  if gap.amount == full_day { weekday } else { "{weekday} {days_text(gap.amount)}" }
}

fn expiries_section(scheme: Scheme, plan: Plan, expiries: [Expiry]) -> Text {
  [first, second] = plan.parents
  var rows = List<Row>()
  for expiry in expiries {
    for level, loss in expiry.losses {
      if loss.reserved == [0, 0] and loss.shared == 0 { continue }
      rows.push([
        "{expiry.cutoff.date}",
        age_text(expiry.cutoff.age_months),
        scheme.levels[level].name,
        days_text(loss.reserved[0]),
        days_text(loss.reserved[1]),
        days_text(loss.shared),
      ])
    }
  }

  section(
    "Days that expire unless more are drawn",
    ["draw before", "age", "level", "for {first.name}", "for {second.name}", "for either"],
    [:left, :left, :left, :right, :right, :right],
    rows,
  )
}

fn age_text(months: Int) -> Text {
  if months % 12 == 0 {
    (months / 12).with_noun("year", "years")
  } else {
    months.with_noun("month", "months")
  }
}

fn notices_section(rules: NoticeRules, plan: Plan, notices: [Notice]) -> Text {
  section(
    "Employers to notify",
    ["by", "parent", "employer", "notice", "away from", "to"],
    [],
    notices.map(notice => notice_row(plan, notice)),
    footnotes: unlisted_warnings(rules, plan, notices),
  )
}

fn unlisted_warnings(rules: NoticeRules, plan: Plan, notices: [Notice]) -> List<Text> {
  if rules.employers.is_empty() { return [] }
  var warnings = List<Text>()
  for who, parent in plan.parents {
    if notices.any(notice => notice.who == who and not notice.is_employer_listed) {
      warnings.push(unlisted_warning(rules, parent))
    }
  }

  warnings
}

fn unlisted_warning(rules: NoticeRules, parent: Parent) -> Text {
  listed = rules.employers.map((name, _) => "\"{name}\"").join(", ")
  "{parent.name} gets the usual notice: the scheme lists {listed}, but not \"{parent.employer}\"."
}

fn notice_row(plan: Plan, notice: Notice) -> Row {
  parent = plan.parents[notice.who]
  [
    "{notice.due}",
    parent.name,
    parent.employer,
    period_text(notice.ahead),
    "{notice.from}",
    "{notice.to}",
  ]
}

fn period_text(period: NoticePeriod) -> Text {
  match period {
    :months(count) => count.with_noun("month", "months")
    :weeks(count) => count.with_noun("week", "weeks")
    :days(count) => count.with_noun("day", "days")
  }
}

fn income_section(plan: Plan, months: [Month]) -> Text {
  [first, second] = plan.parents
  section(
    "Monthly income, in kronor before tax",
    [
      "month",
      "{first.name}: days",
      "benefit",
      "salary",
      "{second.name}: days",
      "benefit",
      "salary",
      "total",
    ],
    [:left, :right, :right, :right, :right, :right, :right, :right],
    months.map(income_row),
  )
}

fn income_row(month: Month) -> Row {
  var row: Row = ["{month.month}"]
  for income in month.parents {
    row.append([days_text(income.drawn), "{income.benefit}", "{income.salary}"])
  }

  row.push("{month.total()}")
  row
}
