// Writes an overview as plain text.
import unicode { Align }
import ./leave/account { Pot }
import ./leave/income { Month }
import ./leave/overview { Overview }
import ./leave/plan { Plan }
import ./leave/scheme { Scheme }
import ./leave/timeline { Timeline }
import ./leave/units { Eighths, days_text }

type Row = List<Text>

pub fn render(scheme: Scheme, plan: Plan, overview: Overview) -> Text {
  sections = [
    balance_section(scheme, plan, overview.timeline),
    income_section(plan, overview.months),
  ]

  sections.join("\n")
}

fn balance_section(scheme: Scheme, plan: Plan, timeline: Timeline) -> Text {
  [first, second] = plan.parents
  ledger = timeline.ledger
  var rows = List<Row>()
  for at, account in ledger.accounts {
    level = scheme.levels[at].name
    rows.push(pot_row(level, first.name, account.reserved[0], [account.reserved[0].used, 0]))
    rows.push(pot_row(level, second.name, account.reserved[1], [0, account.reserved[1].used]))
    rows.push(pot_row(level, "either", account.shared, account.shared_used_by))
  }

  balance = section(
    "Days at the end of {plan.last_day()}",
    [
      "level",
      "for",
      "entitlement",
      "{first.name} drew",
      "{second.name} drew",
      "remaining",
      "expired",
    ],
    [:left, :left, :right, :right, :right, :right, :right],
    rows,
  )

  "{balance}Taken together: {days_text(ledger.together)} of {days_text(ledger.together_limit)}\n"
}

fn pot_row(level: Str, owner: Str, pot: Pot, used_by: [Eighths; 2]) -> Row {
  [
    level,
    owner,
    days_text(pot.entitlement),
    days_text(used_by[0]),
    days_text(used_by[1]),
    days_text(pot.remaining),
    days_text(pot.expired),
  ]
}

fn income_section(plan: Plan, months: [Month]) -> Text {
  [first, second] = plan.parents
  section(
    "Monthly income, in kronor before tax",
    [
      "month",
      "{first.name}: days",
      "benefit",
      "salary",
      "{second.name}: days",
      "benefit",
      "salary",
      "total",
    ],
    [:left, :right, :right, :right, :right, :right, :right, :right],
    months.map(income_row),
  )
}

fn income_row(month: Month) -> Row {
  var row: Row = ["{month.month}"]
  for income in month.parents {
    row.append([days_text(income.drawn), "{income.benefit}", "{income.salary}"])
  }

  row.push("{month.total()}")
  row
}

// Names from the files only ever go in cells, where control characters are made harmless.
fn section(title: Str, take header: Row, alignments: [Align], take rows: List<Row>) -> Text {
  if rows.is_empty() { return "{title}: none\n" }
  rows.insert(0, header)
  "{title}\n{unicode.format_table(rows, alignments)}"
}
