// A slow, plain model of the rules, which calls none of the library's functions. Every eighth of
// the entitlement is a token, and tokens are spent or expire one at a time.
import time { Date, YearMonth }
import unicode
import ./care { Gap }
import ./families { later }
import ./income { Income, Month }
import ./notice { Notice }
import ./plan { Leave, Parent, Plan, Rota }
import ./scheme { NoticePeriod, NoticeRules, Pay, Scheme }
import ./timeline { Cutoff, Expiry, Loss, Reason }
import ./units { Kronor }

pub type Fate = remaining | used_by(Int) | expired
pub data Token { level: Int, owner: Int?, fate: Fate = :remaining }

pub data Model {
  tokens: List<Token> = [],
  together: Int = 0,
  paid: List<[Int; 2]> = [],
  worked: List<[Int; 2]> = [],
  reasons: List<[Reason?; 2]> = [],
  gaps: List<Gap> = [],
  expiries: List<Expiry> = [],
}

pub fn Model.new(scheme: Scheme, plan: Plan) -> Model {
  var model = Model {}
  for level, rules in scheme.levels {
    model.tokens.grow_by(rules.reserved_days_each * 8, Token { level, owner: 0 })
    model.tokens.grow_by(rules.reserved_days_each * 8, Token { level, owner: 1 })
    model.tokens.grow_by(rules.shared_days * 8, Token { level, owner: none })
  }

  var date = plan.born
  while date < plan.preschool
      or plan.parents.any(parent => parent.periods.any(period => date <= period.to)) {
    model.live(scheme, plan, date)
    date = later(date, 1)
  }

  // The later deadlines come to a family that draws nothing more.
  var future = copy model
  while future.expiries.size < scheme.deadlines.size {
    future.pass_deadlines(scheme, plan.born, date)
    date = later(date, 1)
  }

  model.expiries = future.expiries
  model
}

fn Model.live(edit self, scheme: Scheme, plan: Plan, date: Date) {
  @pass_deadlines(scheme, plan.born, date)
  is_too_old = age_on(plan.born, date) >= scheme.together.before_age_months
  var paid = [0, 0], worked = [0, 0], reasons: [Reason?; 2] = [none, none]
  for who, parent in plan.parents {
    leave = leave_of(parent, date)
    for _ in 0..leave.paid {
      is_together = paid[0] + paid[1] >= 8
      if (@find(leave.level, who) else @find(leave.level, none)) is some(token) {
        if is_together and is_too_old {
          reasons[who] = :too_old_for_together
        } else if is_together and @together == scheme.together.days * 8 {
          reasons[who] = :no_days_together_left
        } else {
          @tokens[token].fate = :used_by(who)
          paid[who] += 1
          if is_together { @together += 1 }
        }
      } else {
        reasons[who] = :no_days_left
      }
    }

    if not parent.holidays.has(date) and not parent.days_off.has(date) {
      worked[who] = salaried(parent, date)
    }
  }

  @paid.push(paid)
  @worked.push(worked)
  @reasons.push(reasons)

  // One parent works from the start of the day, and the other until its end.
  amount = [0, 1, 2, 3, 4, 5, 6, 7].count(hour => hour < worked[0] and hour >= 8 - worked[1])
  if amount > 0 and date < plan.preschool { @gaps.push(Gap { date, amount }) }
}

fn Model.pass_deadlines(edit self, scheme: Scheme, born: Date, date: Date) {
  for deadline in scheme.deadlines {
    if not (age_on(born, later(date, -1)) < deadline.age_months <= age_on(born, date)) { continue }
    before = copy @tokens
    @keep(deadline.keep_days * 8)
    var losses = scheme.levels.map(_ => Loss { reserved: [0, 0], shared: 0 })
    for at, token in @tokens {
      if token == before[at] { continue }
      edit loss = losses[token.level]
      if token.owner is some(who) { loss.reserved[who] += 1 } else { loss.shared += 1 }
    }

    cutoff = Cutoff { date, age_months: deadline.age_months, keep: deadline.keep_days * 8 }
    @expiries.push(Expiry { cutoff, losses })
  }
}

fn Model.keep(edit self, limit: Int) {
  while @tokens.count(token => token.fate is :remaining) > limit {
    level = @tokens.last_where(token => token.fate is :remaining)?.level else panic("one remains")
    richer = if @count(level, 0, :remaining) > @count(level, 1, :remaining) { 0 } else { 1 }
    token = (@find(level, none) else @find(level, richer)) else panic("one remains")
    @tokens[token].fate = :expired
  }
}

fn Model.find(self, level: Int, owner: Int?) -> Int? { @tokens.find(Token { level, owner }) }

pub fn Model.count(self, level: Int, owner: Int?, fate: Fate) -> Int {
  @tokens.count(token => token == Token { level, owner, fate })
}

pub fn Model.months(self, scheme: Scheme, plan: Plan) -> List<Month> {
  last = later(plan.born, @paid.size - 1)
  plan.born.year_month().through(last.year_month()).map(month => Month {
    month,
    parents: [@income(scheme, plan, 0, month), @income(scheme, plan, 1, month)],
  })
}

fn Model.income(self, scheme: Scheme, plan: Plan, who: Int, month: YearMonth) -> Income {
  parent = plan.parents[who]
  salary = parent.monthly_salary.units
  var drawn = 0, benefit = 0
  for date in month.first_day().through(month.last_day()) {
    paid = if @paid.get(time.days_between(plan.born, date)) is some(both) { both[who] } else { 0 }
    drawn += paid
    benefit += paid * ore_per_day(scheme.levels[leave_of(parent, date).level].pay, salary)
  }

  earning = earning_dates(month, parent)
  usual = earning.sum(date => Int(look_up(parent.work, date)))
  kept = earning.sum(date => salaried(parent, date))
  Income {
    drawn,
    benefit: Kronor.units(rounded(benefit, 8)),
    salary: Kronor.units(if usual == 0 { salary } else { rounded(salary * kept, usual) }),
  }
}

// The dates whose work earns a month's salary.
fn earning_dates(month: YearMonth, parent: Parent) -> List<Date> {
  own = month.first_day().through(month.last_day())
  if own.all(date => look_up(parent.work, date) == 0) {
    return turn_through(later(month.first_day(), -1), parent)
  }

  if is_thin(month, parent) { turn_through(month.last_day(), parent) } else { own }
}

fn turn_through(last: Date, parent: Parent) -> List<Date> {
  List.filled_by(7 * parent.work.weeks.size, back => later(last, -back))
}

pub fn is_thin(month: YearMonth, parent: Parent) -> Bool {
  own = month.first_day().through(month.last_day())
  average_work(own, parent) < average_work(turn_through(month.last_day(), parent), parent) / 2.0
}

fn average_work(dates: [Date], parent: Parent) -> F64 {
  F64(dates.sum(date => Int(look_up(parent.work, date)))) / F64(dates.size)
}

pub fn ore_per_day(pay: Pay, monthly_ore: Int) -> Int {
  var yearly = 12 * monthly_ore
  if pay.yearly_ceiling is some(ceiling) and yearly > ceiling.units { yearly = ceiling.units }
  max(rounded(yearly * pay.percent.units, 100 * 100 * 365), pay.daily_minimum.units)
}

// Divides, rounding a half up.
fn rounded(amount: Int, divisor: Int) -> Int { (2 * amount + divisor) / (2 * divisor) }

pub fn notices(rules: NoticeRules, plan: Plan) -> List<Notice> {
  var found = List<Notice>()
  for who, parent in plan.parents {
    ahead = period_of(rules, parent)
    is_employer_listed =
      rules.employers.any((name, _) => unicode.upper(name) == unicode.upper(parent.employer))
    for period in parent.periods {
      var from = period.from, to = period.to
      while from <= to and not is_away(parent, from) { from = later(from, 1) }
      if from > to { continue }
      while not is_away(parent, to) { to = later(to, -1) }
      due = count_back(from, ahead)
      place = found.count(other => other.due <= due)
      found.insert(place, Notice { who, due, ahead, is_employer_listed, from, to })
    }
  }

  found
}

pub fn is_away(parent: Parent, date: Date) -> Bool {
  salaried(parent, date) != look_up(parent.work, date)
}

pub fn period_of(rules: NoticeRules, parent: Parent) -> NoticePeriod {
  listed = rules.employers.entry_list()
  listed.first_where(entry => unicode.upper(entry.key) == unicode.upper(parent.employer))?.value
    else rules.usual
}

pub fn count_back(start: Date, ahead: NoticePeriod) -> Date {
  var date = start
  match ahead {
    :days(count) => for _ in 0..count { date = later(date, -1) }
    :weeks(count) => for _ in 0..count { date = later(date, -7) }
    :months(count) => {
      for _ in 0..count { date = later(date, -date.day) }  // The end of the month before.
      while date.day > start.day { date = later(date, -1) }
    }
  }

  date
}

fn age_on(born: Date, date: Date) -> Int {
  has_turned = date.day >= born.day or date.day == time.days_in_month(date.year, date.month)
  (date.year - born.year) * 12 + date.month - born.month - if has_turned { 0 } else { 1 }
}

pub fn look_up<T: Plain>(rota: Rota<T>, date: Date) -> T {
  // The same week comes round again after a whole number of turns, so count from a date that's
  // before any that a test asks about.
  start = rota.anchor.plus_days(-70 * rota.weeks.size) else panic("the tests' dates are near")
  mondays = start.through(date).count(each => each > start and each.weekday() == 1)
  rota.weeks[mondays % rota.weeks.size][date.weekday() - 1]
}

pub fn leave_of(parent: Parent, date: Date) -> Leave {
  period = parent.periods.first_where(each => each.from <= date <= each.to) else return Leave {}
  if parent.days_off.has(date) { Leave {} } else { look_up(period.leave, date) }
}

pub fn salaried(parent: Parent, date: Date) -> Int {
  leave = leave_of(parent, date)
  var work: Int = look_up(parent.work, date)
  while work + leave.paid + leave.unpaid > 8 { work -= 1 }
  work
}
