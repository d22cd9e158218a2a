// What the parents supply, and what it comes to on any one date.
import time { Date }
import ./scheme { WholeDays }
import ./units { Amount, Portion, full_day }

pub data Plan { born: Date, preschool: Date, parents: [Parent; 2], stretch: Stretch? = none }
  where born < preschool and every parent in parents {
    every period in parent.periods { born <= period.from }
  }

// Asks for unpaid leave to be taken paid, in the months with the lowest income first.
pub data Stretch {
  monthly_income: Amount? = none,  // The family's total that is enough for a month.
  keep: DaysToKeep = Map(),        // What to have left when the plan ends.
  from: Date? = none,              // Nothing is added before this, or else before the birth.
  round_up: Bool = false,          // A date that gets a part of its unpaid leave gets it all.
}

// Whole days, by position in the scheme's levels.
pub type DaysToKeep = Map<Size, WholeDays>

// The most dates that a plan with a `stretch` may have.
pub const max_stretched_dates = 5_000

pub data Parent {
  name: Text,
  employer: Text,
  monthly_salary: Amount,
  work: Rota<Portion>,
  holidays: Set<Date> = Set(),  // At home, and on salary except for any leave.
  days_off: Set<Date> = Set(),  // Vacation: at home, on salary, and with no leave.
  periods: Periods = [],
}

// Weeks from Monday to Sunday, which take turns. The first is the one that `anchor` falls in.
pub data Rota<T: Plain> { anchor: Date, weeks: List<[T; 7]> } where weeks.size >= 1

// A weekly plan that's followed from one date to another, including both.
pub data Period { from: Date, to: Date, leave: Rota<Leave> } where from <= to

pub type Periods = List<Period> where every i in 1..it.size { it[i - 1].to < it[i].from }

// The part of a full day that a parent keeps free of work. `level` is a position in the scheme's
// levels.
pub data Leave { paid: Portion = 0, unpaid: Portion = 0, level: Size = 0 }
  where paid + unpaid <= full_day

// One parent's date as they planned it, before it's known whether there are days left to draw.
pub data PlannedDay {
  leave: Leave,
  usual: Portion,     // What their work pattern has.
  salaried: Portion,  // What the leave leaves of that.
  worked: Portion,    // The same, but nothing on a holiday or on vacation.
}

// How many weeks the date's Monday is after the anchor's Monday.
pub spec fn Rota.weeks_since_first(self, date: Date) -> Int {
  (time.days_between(@anchor, date) - date.weekday() + @anchor.weekday()) / 7
}

pub fn Rota.on(self, date: Date) -> T {
  claim identical(
    result,
    @weeks[@weeks_since_first(date).floor_mod(@weeks.size)][date.weekday() - 1],
  )

  days_since_monday = time.days_between(@anchor, date) + @anchor.weekday() - 1
  @weeks[days_since_monday.floor_div(7).floor_mod(@weeks.size)][date.weekday() - 1]
}

fn Parent.leave_on(self, date: Date) -> Leave {
  claim every period in @periods {
    if period.from <= date <= period.to { result == period.leave.on(date) }
  }

  // The periods don't overlap, so only the first that hasn't ended can have the date.
  prove every j in 0..@periods.size {
    every i in 0..j { @periods[i].to < @periods[j].from }
  }

  next = @periods.get(@periods.partition_point(period => period.to < date))
  if next is some(period) and period.from <= date { period.leave.on(date) } else { Leave {} }
}

// Lays the leave over the work calendar. Leave is a part of a full day and not of the parent's own
// hours, so someone who works half days can take half a day of it and still work.
pub fn Parent.day(self, date: Date) -> PlannedDay {
  claim result.worked <= result.salaried <= result.usual
  claim result.salaried + result.leave.paid + result.leave.unpaid <= 8

  // Vacation costs neither leave nor salary.
  claim if @days_off.has(date) { result.leave == Leave {} and result.salaried == result.usual }

  // Any other date has the leave of the period that it's in, and outside the periods there's none.
  claim every period in @periods {
    if period.from <= date <= period.to and not @days_off.has(date) {
      result.leave == period.leave.on(date)
    }
  }

  claim result.leave == Leave {} or @periods.any(period => period.from <= date <= period.to)

  // Work gives way only to fit the leave, or on a holiday or vacation.
  claim result.usual == @work.on(date)
  claim result.salaried == result.usual
    or result.salaried + result.leave.paid + result.leave.unpaid == 8
  claim result.worked
    == if @holidays.has(date) or @days_off.has(date) { 0 } else { result.salaried }

  leave = if @days_off.has(date) { Leave {} } else { @leave_on(date) }
  usual = @work.on(date)
  salaried = min(usual, full_day - leave.paid - leave.unpaid)
  is_home = @holidays.has(date) or @days_off.has(date)
  PlannedDay { leave, usual, salaried, worked: if is_home { 0 } else { salaried } }
}

// The two differ only in that `amount` of the other's unpaid leave is paid.
pub spec fn Leave.pays_more_than(self, other: Leave, amount: Int) -> Bool {
  @paid == other.paid + amount and @unpaid == other.unpaid - amount and @level == other.level
}

pub spec fn PlannedDay.pays_more_than(self, other: PlannedDay, amount: Int) -> Bool {
  @leave.pays_more_than(other.leave, amount)
    and (@usual, @salaried, @worked) == (other.usual, other.salaried, other.worked)
}

pub spec fn Parent.has_periods_like(self, other: Parent) -> Bool {
  @periods.size == other.periods.size and every at, period in @periods {
    period.from == other.periods[at].from and period.to == other.periods[at].to
  }
}

// Returns the parent with this much of each date's unpaid leave taken paid. Every period keeps its
// dates, since each has a notice of its own.
pub fn Parent.with_paid(self, added: Map<Date, Portion>) -> Parent {
  require every date, amount in added { amount <= @day(date).leave.unpaid }
  claim identical(result, Parent { ..self, periods: result.periods })
  claim result.has_periods_like(self)
  claim every date: Date {
    result.day(date).pays_more_than(@day(date), added.get(date) else 0)
  }

  Parent { ..self, periods: @periods.map(period => period.with_paid(added)) }
}

// Any week may now differ from the others, so they're all written out and none comes round again.
fn Period.with_paid(self, added: Map<Date, Portion>) -> Period {
  claim result.from == @from and result.to == @to
  claim every date: Date {
    if @from <= date <= @to {
      result.leave.on(date).pays_more_than(@leave.on(date), added.get(date) else 0)
    }
  }

  var weeks = List.filled(@week_of(@to) + 1, [Leave {}; 7])
  for done, date in @from.through(@to) {
    invariant every earlier: Date {
      if 0 <= time.days_between(@from, earlier) < done {
        weeks[@week_of(earlier)][earlier.weekday() - 1].pays_more_than(
          @leave.on(earlier),
          added.get(earlier) else 0,
        )
      }
    }

    weeks[@week_of(date)][date.weekday() - 1] = @leave.on(date).with_paid(added.get(date) else 0)
  }

  Period { from: @from, to: @to, leave: Rota { anchor: @from, weeks } }
}

fn Period.week_of(self, date: Date) -> Int {
  (time.days_between(@from, date) + @from.weekday() - 1).floor_div(7)
}

fn Leave.with_paid(self, amount: Portion) -> Leave {
  Leave { paid: @paid + amount, unpaid: @unpaid - amount, level: @level }
}

// The day before preschool, or the end of the last period if that's later.
pub fn Plan.last_day(self) -> Date {
  claim time.days_between(result, @preschool) <= 1
  claim every parent in @parents {
    every period in parent.periods { period.to <= result }
  }

  claim time.days_between(result, @preschool) == 1
    or @parents.any(parent => parent.periods.any(period => period.to == result))

  var last = @preschool.plus_days(-1) else panic("the birth comes before preschool")
  for parent in @parents {
    if parent.periods.last() is some(period) and period.to > last { last = period.to }
  }

  last
}

pub fn Plan.has_date(self, date: Date) -> Bool { @born <= date <= @last_day() }
pub fn Plan.date_count(self) -> Int { time.days_between(@born, @last_day()) + 1 }

// The first date that stretching may add leave on.
pub fn Plan.stretch_start(self) -> Date { @stretch?.from else @born }

// Says whether a scheme with this many levels has every level that the plan names.
pub fn Plan.fits_levels(self, count: Size) -> Bool {
  if @stretch is some(stretch) and stretch.keep.any((level, _) => level >= count) { return false }
  @parents.all(parent => parent.periods.all(period => {
    period.leave.weeks.all(week => week.all(leave => leave.level < count))
  }))
}
