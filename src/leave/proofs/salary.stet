// Steps in the proof of leave_costs_at_most_double.
part of salary

// Rounds half up.
spec fn share(amount: Int, part: Int, whole: Int) -> Int {
  if whole > 0 { (2 * amount * part + whole).floor_div(2 * whole) } else { amount }
}

spec fn WorkingTime.left_for(self, parent: Parent) -> Int {
  @usual - @dates.sum(date => taken_on(date, parent))
}

spec fn WorkingTime.earnings_of(self, parent: Parent) -> Int {
  share(parent.monthly_salary.units, @left_for(parent), @usual)
}

spec fn are_consecutive(dates: [Date]) -> Bool {
  every at, date in dates { time.days_between(dates[0], date) == at }
}

// No date is in a run twice.
proof fn takes_once(dates: [Date], without: Parent, away: Parent, date: Date) {
  require are_consecutive(dates)
  require every other: Date {
    other == date or taken_on(other, away) == taken_on(other, without)
  }

  claim dates.sum(each => taken_on(each, away)) - dates.sum(each => taken_on(each, without))
    == if dates.has(date) { taken_on(date, away) - taken_on(date, without) } else { 0 }
}

// A turn of three weeks has more than half of a month's work. A shorter one makes no month thin,
// since every month has two fortnights.
proof fn has_half_the_average(month: YearMonth, work: Rota<Portion>) {
  claim work_that_earns(month, work).usual == 0
    or 2 * work_that_earns(month, work).usual * dates_per_turn(work)
      >= work_per_turn(work) * month.last_day().day

  dates = month.first_day().through(month.last_day())
  prove dates.size == month.last_day().day
  if work.weeks.size <= 2 {
    fortnight_has_two_weeks(dates[..14], work)
    fortnight_has_two_weeks(dates[14..28], work)
    prove dates.sum(date => Int(work.on(date))) * work.weeks.size >= 4 * work_per_turn(work)
  }
}

// Wherever a fortnight begins, it has each day of two weeks once.
proof fn fortnight_has_two_weeks(dates: [Date], work: Rota<Portion>) {
  require work.weeks.size <= 2 and dates.size == 14
  require are_consecutive(dates)
  claim dates.sum(date => Int(work.on(date))) * work.weeks.size == 2 * work_per_turn(work)

  start = (time.days_between(work.anchor, dates[0]) + work.anchor.weekday() - 1).floor_mod(14)
  both = work.weeks[0][..] + work.weeks[work.weeks.size - 1][..]
  prove every at, each in dates { work.on(each) == both[(start + at) % 14] } by {
    cases work.weeks.size == 1
  }

  prove dates.map(date => work.on(date)) == both[start..] + both[..start]
  prove dates.sum(date => Int(work.on(date)))
    == dates.map(date => work.on(date)).sum(hours => Int(hours))
  sum_join(both[start..], both[..start], hours => Int(hours))
  sum_join(both[..start], both[start..], hours => Int(hours))
  prove both[..start] + both[start..] == both
  prove dates.sum(date => Int(work.on(date))) == both.sum(hours => Int(hours))
}

// Two shares of a whole that's at least half of `work / turn`, whose parts differ by at most
// `taken`.
proof fn shares_differ(
  amount: Int,
  whole: Int,
  kept: Int,
  left: Int,
  taken: Int,
  work: Int,
  turn: Int,
) {
  require amount >= 0 and whole > 0 and turn > 0
  require 0 <= kept - left <= taken and 0 <= work <= 2 * whole * turn

  spec cost = share(amount, kept, whole) - share(amount, left, whole)
  claim (cost - 1) * work <= 2 * taken * amount * turn

  prove (cost - 1) * whole <= amount * (kept - left)
  prove (cost - 1) * whole <= amount * taken
}
