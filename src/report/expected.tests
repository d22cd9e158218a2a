// What each section of a report should say, going by the models. The lines are written as `shown`
// returns them, and nothing here is shared with the code that writes the report.
import time { Date }
import ../leave/families { later }
import ../leave/model { Model }
import ../leave/plan { Plan }
import ../leave/scheme { Scheme }
import ../leave/stretch_model { StretchModel }

pub const elin_is_first =
  "Elin is listed first in the plan, and so is paid first when both can't be."

pub fn not_rounded(dates: Str) -> Text {
  "Not rounded up: {dates}, whose rest wouldn't be paid or would cost paid leave or kept days."
}

fn titled(title: Str, header: Str, rows: [Text]) -> List<Text> {
  if rows.is_empty() { return ["{title}: none"] }
  var lines: List<Text> = [title, header]
  lines.extend(rows)
  lines
}

fn in_days(eighths: Int) -> Text {
  part = ["", "1/8", "1/4", "3/8", "1/2", "5/8", "3/4", "7/8"][eighths % 8]
  if 0 < eighths < 8 { part } else { "{eighths / 8} {part}".trim() }
}

fn counted(count: Int, noun: Str) -> Text { "{count} {noun}{if count == 1 { "" } else { "s" }}" }

pub fn balance(scheme: Scheme, plan: Plan, modeled: Model) -> List<Text> {
  var rows = List<Text>()
  for at, level in scheme.levels {
    for owner in [some(0), some(1), none] {
      name = if owner is some(who) { plan.parents[who].name } else { "either" }
      entitlement = if owner is none { level.shared_days } else { level.reserved_days_each }
      counts = [model.Fate.used_by(0), :used_by(1), :remaining, :expired].map(
        fate => in_days(modeled.count(at, owner, fate))
      )
      rows.push("{level.name}|{name}|{entitlement}|{counts.join("|")}")
    }
  }

  rows.push("Taken together: {in_days(modeled.together)} of {scheme.together.days}")
  titled(
    "Days at the end of {later(plan.born, modeled.paid.size - 1)}",
    "level|for|entitlement|Elin drew|Jonas drew|remaining|expired",
    rows,
  )
}

// A date with leave that's planned as paid. If it's paid in full, `why` is empty.
data Planned { date: Date, refused: Int, whose: Text, why: Text }

pub fn refusals(scheme: Scheme, plan: Plan, modeled: Model) -> List<Text> {
  var planned = List<Planned>()
  for at, reasons in modeled.reasons {
    date = later(plan.born, at)
    for who, parent in plan.parents {
      why = match reasons[who] {
        none => ""
        some(:no_days_left) => "their own and the shared days are gone"
        some(:no_days_together_left) => "the days together are used up"
        some(:too_old_for_together) => "the child is too old for days together"
      }

      leave = model.leave_of(parent, date)
      if leave.paid == 0 { continue }
      whose = "{parent.name}|{scheme.levels[leave.level].name}"
      planned.push(Planned { date, refused: leave.paid - modeled.paid[at][who], whose, why })
    }
  }

  var rows = List<Text>()
  for day in planned.filter(each => each.why != "") {
    own = planned.filter(other => other.whose == day.whose)
    run = own.chunks_by(other => other.why).first_where(each => each[0] == day) else continue
    total = in_days(run.sum(other => other.refused))
    rows.push("{day.whose}|{day.date}|{run[run.size - 1].date}|{total}|{day.why}")
  }

  if planned.any(day => day.why.contains("together")) { rows.push(elin_is_first) }
  titled("Planned days that won't be paid", "parent|level|first|last|days|why", rows)
}

pub fn gaps(plan: Plan, modeled: Model) -> List<Text> {
  var rows = List<Text>()
  for monday in later(plan.born, -6).through(plan.preschool).filter(date => date.weekday() == 1) {
    var total = 0, uncovered = List<Text>()
    for offset, name in ["mon", "tue", "wed", "thu", "fri", "sat", "sun"] {
      gap = modeled.gaps.first_where(each => each.date == later(monday, offset)) else continue
      total += gap.amount
      uncovered.push(if gap.amount == 8 { name } else { "{name} {in_days(gap.amount)}" })
    }

    if total > 0 {
      rows.push("{monday}|{in_days(total)}|{uncovered.join(", ")}")
    }
  }

  titled("Gaps in care before preschool on {plan.preschool}", "week of|days|uncovered", rows)
}

pub fn expiries(scheme: Scheme, modeled: Model) -> List<Text> {
  var rows = List<Text>()
  for expiry in modeled.expiries {
    when = "{expiry.cutoff.date}|{counted(expiry.cutoff.age_months, "month")}"
    for at, loss in expiry.losses {
      lost = [loss.reserved[0], loss.reserved[1], loss.shared].map(each => in_days(each)).join("|")
      if lost != "0|0|0" { rows.push("{when}|{scheme.levels[at].name}|{lost}") }
    }
  }

  titled(
    "Days that expire unless more are drawn",
    "draw before|age|level|for Elin|for Jonas|for either",
    rows,
  )
}

pub fn notices(scheme: Scheme, plan: Plan) -> List<Text> {
  notices = model.notices(scheme.notice, plan)
  var rows = notices.map(notice => {
    parent = plan.parents[notice.who]
    ahead = match notice.ahead {
      :months(count) => counted(count, "month")
      :weeks(count) => counted(count, "week")
      :days(count) => counted(count, "day")
    }

    "{notice.due}|{parent.name}|{parent.employer}|{ahead}|{notice.from}|{notice.to}"
  })

  listed = scheme.notice.employers.keys()
  for who, parent in plan.parents {
    own = notices.first_where(notice => notice.who == who) else continue
    if listed.is_empty() or own.is_employer_listed { continue }
    var line = "{parent.name} gets the usual notice: the scheme lists "
    for name in listed { line.add("\"{name}\", ") }
    rows.push("{line}but not \"{parent.employer}\".")
  }

  titled("Employers to notify", "by|parent|employer|notice|away from|to", rows)
}

pub fn income(scheme: Scheme, plan: Plan, modeled: Model) -> List<Text> {
  rows = modeled.months(scheme, plan).map(month => {
    [elin, jonas] = month.parents
    cells = month.parents.map(own => "{in_days(own.drawn)}|{own.benefit}|{own.salary}")
    "{month.month}|{cells.join("|")}|{elin.benefit + elin.salary + jonas.benefit + jonas.salary}"
  })

  titled(
    "Monthly income, in kronor before tax",
    "month|Elin: days|benefit|salary|Jonas: days|benefit|salary|total",
    rows,
  )
}

// `amounts` has what was added on each day of a month, and 0 before and after those.
fn runs_text(amounts: [Int; 33]) -> Text {
  var text = ""
  for day in 1..=31 {
    if amounts[day] == 0 { continue }
    (begins, ends) = (amounts[day - 1] != amounts[day], amounts[day + 1] != amounts[day])
    if begins { text.add(", {day}") } else if ends { text.add("-{day}") }
    if ends and amounts[day] < 8 { text.add(" ({in_days(amounts[day])})") }
  }

  text.trim_prefix(", ")
}

pub fn stretching(scheme: Scheme, plan: Plan, modeled: StretchModel) -> List<Text> {
  var rows = List<Text>()
  for month in modeled.months.map(each => each.month) {
    for who, parent in plan.parents {
      for at, level in scheme.levels {
        var amounts = [0; 33]
        for added in modeled.added {
          if added.date.year_month() == month and added.who == who and added.level == at {
            amounts[added.date.day] = added.amount
          }
        }

        whose = "{month}|{parent.name}|{level.name}"
        if amounts.sum() > 0 {
          rows.push("{whose}|{in_days(amounts.sum())}|{runs_text(amounts)}")
        }
      }
    }
  }

  var lines = titled("Days added by stretching", "month|parent|level|days|dates", rows)
  if modeled.unrounded > 0 { lines.push(not_rounded(counted(modeled.unrounded, "date"))) }
  from = plan.stretch?.from else plan.born
  months = modeled.months.filter(each => each.month.last_day() >= from)
  lowest = months.filter(each => months.all(other => each.total() <= other.total()))[0]
  lines.push("Lowest month: {lowest.month}, at {lowest.total()}")
  if plan.stretch?.monthly_income is some(enough) {
    under = months.filter(each => each.total() < enough).map(each => "{each.month}").join(", ")
    lines.push("Months under {enough}: {if under == "" { "none" } else { under }}")
  }

  lines
}
