// Reads a scheme and a plan from JSON. README.md describes both.
import json { Json }
import scan
import time { Date }
import unicode
import ./notation { Dates, Fraction, BoundedKronor, UnboundedKronor, read_weekdays }
import ./plan { Leave, Parent, Period, Periods, Plan, Rota, Stretch, max_stretched_dates }
import ./scheme {
  Deadline, Level, NoticeRules, Pay, Percent, Scheme, Together, WholeDays, employer_key,
}
import ./units { Portion, full_day }

// Says what's wrong with a file, and where.
pub data Invalid { message: Text }

// The next three mirror Scheme, Level and Pay only so that a level's amounts are read as
// BoundedKronor, while the library's callers give plain Amounts. Scheme's `where` is repeated so
// that a file with no levels is refused as it's read, since building such a Scheme would panic.
data WrittenScheme {
  levels: List<WrittenLevel>,
  together: Together,
  deadlines: List<Deadline>,
  notice: NoticeRules,
} where levels.size >= 1, "a scheme needs a benefit level"

WrittenScheme is Json

data WrittenLevel {
  name: Text,
  reserved_days_each: WholeDays,
  shared_days: WholeDays,
  pay: WrittenPay,
}

data WrittenPay {
  percent: Percent = 0,
  yearly_ceiling: BoundedKronor?,
  daily_minimum: BoundedKronor = UnboundedKronor { kronor: 0 },
}

// A plan's file has its own shape. It names levels and weekdays, has runs of dates, and may list
// its periods in any order.
data WrittenPlan {
  born: Date,
  preschool: Date,
  holidays: List<Dates> = [],
  parents: [WrittenParent; 2],
  stretch: WrittenStretch?,
}

WrittenPlan is Json

data WrittenParent {
  name: Text,
  employer: Text,
  monthly_salary: BoundedKronor,
  work: List<Map<Text, Fraction>>,
  first_work_week: Date?,
  days_off: List<Dates> = [],
  leave: List<WrittenPeriod> = [],
}

data WrittenPeriod { from: Date, to: Date, weeks: List<Map<Text, WrittenLeave>> }

data WrittenLeave {
  paid: Fraction = Fraction { eighths: 0 },
  unpaid: Fraction = Fraction { eighths: 0 },
  level: Text?,
}

data WrittenStretch {
  monthly_income: BoundedKronor?,
  keep: Map<Text, WholeDays> = Map(),
  from: Date?,
  round_up: Bool = false,
}

pub fn read_scheme(text: Str) -> Scheme {
  WrittenScheme { levels, together, deadlines, notice } = decode<WrittenScheme>(text)
  refuse_repeats("level", levels.map(level => level.name), unicode.name_key)
  refuse_repeats("employer", notice.employers.keys(), employer_key)
  Scheme { levels: levels.map(level_from), together, deadlines, notice }
}

fn level_from(written: WrittenLevel) -> Level {
  Level {
    name: written.name,
    reserved_days_each: written.reserved_days_each,
    shared_days: written.shared_days,
    pay: Pay {
      percent: written.pay.percent,
      yearly_ceiling: written.pay.yearly_ceiling?.kronor,
      daily_minimum: written.pay.daily_minimum.kronor,
    },
  }
}

pub fn read_plan(text: Str, scheme: Scheme) -> Plan {
  written = decode<WrittenPlan>(text)
  if written.preschool <= written.born { fail invalid("preschool has to begin after the birth") }
  refuse_repeats("parent", written.parents.map(parent => parent.name), unicode.name_key)
  parents = written.parents.map(parent => {
    read_parent(parent, written, scheme.levels) catch e { fail e.inside(parent.name) }
  })

  var plan = Plan {
    born: written.born,
    preschool: written.preschool,
    parents: [parents[0], parents[1]],
  }

  if written.stretch is some(stretch) {
    plan.stretch = read_stretch(stretch, plan, scheme.levels) catch e { fail e.inside("stretch") }
  }

  plan
}

fn read_stretch(written: WrittenStretch, plan: Plan, levels: [Level]) -> Stretch {
  if plan.date_count() > max_stretched_dates {
    (count, limit) = (plan.date_count().with_commas(), max_stretched_dates.with_commas())
    fail invalid("the plan has {count} dates, and at most {limit} can be stretched")
  }

  if written.from is some(from) and not plan.has_date(from) {
    fail invalid("{from} is outside the plan's dates, {plan.born} to {plan.last_day()}")
      .inside("from")
  }

  var keep = Map<Size, WholeDays>()
  for name, days in written.keep {
    level = read_level(name, levels) catch e { fail e.inside("keep") }
    keep[level] = days
  }

  Stretch {
    monthly_income: written.monthly_income?.kronor,
    keep,
    from: written.from,
    round_up: written.round_up,
  }
}

fn read_parent(written: WrittenParent, family: WrittenPlan, levels: [Level]) -> Parent {
  if written.leave.any(period => period.from < family.born) {
    fail invalid("leave can't begin before the birth")
  }

  Parent {
    name: written.name,
    employer: written.employer,
    monthly_salary: written.monthly_salary.kronor,
    work: read_work(written, family.born) catch e { fail e.inside("work") },
    holidays: read_dates(family.holidays),
    days_off: read_dates(written.days_off),
    periods: read_periods(written.leave, levels),
  }
}

fn read_dates(runs: [Dates]) -> Set<Date> {
  var dates = Set<Date>()
  for run in runs { dates.extend(run.first.through(run.last)) }
  dates
}

fn read_work(written: WrittenParent, born: Date) -> Rota<Portion> {
  weeks = read_weeks<Fraction, Portion>(written.work, 0, fraction => fraction.eighths)
  if written.monthly_salary.kronor > 0 and weeks.all(week => week.all(worked => worked == 0)) {
    fail invalid("a salary needs some working time")
  }

  // If weeks took turns from the birth, correcting a due date would silently swap them.
  if weeks.size > 1 and written.first_work_week is none {
    fail invalid("several weeks need a first_work_week")
  }

  Rota { anchor: written.first_work_week else born, weeks }
}

fn read_periods(written: [WrittenPeriod], levels: [Level]) -> Periods {
  var periods = List<Period>()
  for period in written.sorted_by(each => each.from) {
    place = "leave from {period.from}"
    if periods.last() is some(previous) and period.from <= previous.to {
      fail invalid("it overlaps the leave from {previous.from}").inside(place)
    }

    periods.push(read_period(period, levels) catch e { fail e.inside(place) })
  }

  periods
}

fn read_period(written: WrittenPeriod, levels: [Level]) -> Period {
  if written.to < written.from { fail invalid("it ends before it begins") }
  weeks = read_weeks(written.weeks, Leave {}, leave => read_leave(leave, levels))
  Period { from: written.from, to: written.to, leave: Rota { anchor: written.from, weeks } }
}

fn read_leave(written: WrittenLeave, levels: [Level]) -> Leave {
  (paid, unpaid) = (written.paid.eighths, written.unpaid.eighths)
  if paid + unpaid > full_day { fail invalid("paid and unpaid leave exceed one day") }
  name = written.level else return Leave { paid, unpaid }
  Leave { paid, unpaid, level: read_level(name, levels) }
}

fn read_level(name: Str, levels: [Level]) -> Size {
  levels.find_where(each => each.name == name)
    else fail invalid("the scheme has no level \"{name}\"")
}

// A weekday that a week doesn't name gets `unnamed`.
fn read_weeks<W: Owned, T: Plain>(
  written: [Map<Text, W>],
  unnamed: T,
  read_day: fn(W) -> T fails Invalid,
) -> List<[T; 7]> {
  if written.is_empty() { fail invalid("there has to be at least one week") }
  written.map(days => {
    var week = [unnamed; 7], is_named = [false; 7]
    for names, day in days {
      weekdays = read_weekdays(names)
        else fail invalid("\"{names}\" isn't a list of weekdays, such as mon-wed,fri")
      value = read_day(day) catch e { fail e.inside(names) }
      for weekday in weekdays {
        if is_named[Int(weekday)] { fail invalid("{weekday.name} is named twice in one week") }
        is_named[Int(weekday)] = true
        week[Int(weekday)] = value
      }
    }

    week
  })
}

fn refuse_repeats(kind: Str, names: [Text], key_of: fn(Str) -> Text) {
  var seen = Set<Text>()
  for name in names {
    if not seen.add(key_of(name)) { fail invalid("{kind} \"{name}\" is named twice") }
  }
}

// It's strict because a misspelled field would otherwise change the plan without a word.
fn decode<T: Json + Owned>(text: Str) -> T {
  json.decode_strict<T>(text) catch e {
    problem = invalid("{e}")
    offset = e.offset else fail problem
    if "{e.reason}".starts_with("line ") { fail problem }  // Some reasons give the line themselves.
    fail problem.inside("line {scan.position(text, offset).line}")
  }
}

fn invalid(message: Str) -> Invalid { Invalid { message } }
fn Invalid.inside(self, place: Str) -> Invalid { invalid("{place}: {@message}") }
