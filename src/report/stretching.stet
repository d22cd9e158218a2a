// Writes the last section of a stretched plan's report: what was added, and what that achieved.
import time { Date }
import ../leave/income { Month }
import ../leave/plan { Plan, Stretch }
import ../leave/scheme { Scheme }
import ../leave/stretch { Addition, Stretched }
import ../leave/units { Amount, Eighths, Who, days_text, full_day }
import ./layout { Row, section }

pub fn stretching_section(
  scheme: Scheme,
  plan: Plan,
  asked: Stretch,
  stretched: Stretched,
  months: [Month],
) -> Text {
  in_order = stretched.added.sorted_by(month_parent_and_level)
  stretched_months = months.filter(each => each.month.last_day() >= plan.stretch_start())
  section(
    "Days added by stretching",
    ["month", "parent", "level", "days", "dates"],
    [:left, :left, :left, :right],
    in_order.chunks_by(month_parent_and_level).map(group => additions_row(scheme, plan, group)),
    footnotes: outcome_lines(asked, stretched, stretched_months),
  )
}

// Additions share a row if they have these in common.
fn month_parent_and_level(addition: Addition) -> (Date, Who, Size) {
  (addition.date.year_month().first_day(), addition.who, addition.level)
}

fn additions_row(scheme: Scheme, plan: Plan, added: [Addition]) -> Row {
  [
    "{added[0].date.year_month()}",
    plan.parents[added[0].who].name,
    scheme.levels[added[0].level].name,
    days_text(added.sum(addition => Int(addition.amount))),
    added_runs(added).map(added_run_text).join(", "),
  ]
}

// Consecutive days of one month, which each have the same amount added.
data AddedRun { first: Int, last: Int, amount: Eighths }

fn added_runs(added: [Addition]) -> List<AddedRun> {
  var runs = List<AddedRun>()
  for Addition { date, amount, .. } in added {
    if runs.last() is some(run) and run.last + 1 == date.day and run.amount == amount {
      runs[runs.size - 1].last = date.day
    } else {
      runs.push(AddedRun { first: date.day, last: date.day, amount })
    }
  }

  runs
}

fn added_run_text(run: AddedRun) -> Text {
  days = if run.first == run.last { "{run.first}" } else { "{run.first}-{run.last}" }
  if run.amount == full_day { days } else { "{days} ({days_text(run.amount)})" }
}

// `months` are those that stretching could add to.
fn outcome_lines(asked: Stretch, stretched: Stretched, months: [Month]) -> List<Text> {
  var lines = List<Text>()
  unrounded = stretched.partial_count()
  if asked.round_up and unrounded > 0 { lines.push(unrounded_line(unrounded)) }
  lines.push(lowest_month_line(months))
  if asked.monthly_income is some(enough) { lines.push(months_under_line(enough, months)) }
  lines
}

fn unrounded_line(count: Int) -> Text {
  // with_noun would write 1,200, and the report's counts of days have no commas.
  dates = if count == 1 { "1 date" } else { "{count} dates" }
  "Not rounded up: {dates}, whose rest wouldn't be paid or would cost paid leave or kept days."
}

fn lowest_month_line(months: [Month]) -> Text {
  lowest = months.min_by(month => month.total()) else panic("stretching begins within the plan")
  "Lowest month: {lowest.month}, at {lowest.total()}"
}

fn months_under_line(enough: Amount, months: [Month]) -> Text {
  under = months.filter(month => month.total() < enough).map(month => "{month.month}")
  "Months under {enough}: {if under.is_empty() { "none" } else { under.join(", ") }}"
}
