// Chooses which unpaid leave to take paid, by the fixed rule that README.md gives.
part proofs/stretch

import time { Date }
import ./draft { Draft, Place }
import ./ledger { Ledger }
import ./plan { Plan, Stretch, max_stretched_dates }
import ./scheme { Scheme }
import ./timeline { ParentDay, Timeline, ages_fit_calendar, lay_out }
import ./units { Portion, Who, full_day }

pub data Stretched {
  plan: Plan,             // With the added leave written as paid, and no `stretch` left to do.
  added: List<Addition>,  // By date, and then by parent.
}

// Unpaid leave that's now paid. `level` is a position in the scheme's levels.
pub data Addition { date: Date, who: Who, level: Size, amount: Portion }

// How much more paid leave a parent has planned for a date.
spec fn added_on(date: Date, who: Who, stretched: Plan, original: Plan) -> Int {
  stretched.parents[who].day(date).leave.paid - original.parents[who].day(date).leave.paid
}

pub spec fn is_stretch_of(stretched: Plan, original: Plan) -> Bool {
  opaque
  stretched.born == original.born
    and stretched.preschool == original.preschool
    and stretched.last_day() == original.last_day()
    and every who in 0..2 {
      every date: Date {
        amount = added_on(date, who, stretched, original)
        amount >= 0
          and stretched.parents[who].day(date)
            .pays_more_than(original.parents[who].day(date), amount)
      }
    }
}

// A plan with no `stretch` stays as it is.
pub fn Stretched.new(scheme: Scheme, plan: Plan) -> Stretched {
  require plan.fits_levels(scheme.levels.size)
  require plan.stretch is none or plan.date_count() <= max_stretched_dates
  require if plan.stretch?.from is some(from) { plan.has_date(from) }
  claim succeeds == (plan.stretch is none or ages_fit_calendar(scheme, plan.born))

  // The plan keeps its dates and everyone's hours, and only unpaid leave becomes paid.
  claim if succeeds { is_stretch_of(result.plan, plan) }

  // The list has all that was added, and nothing else.
  claim if succeeds {
    every each in result.added {
      each.amount == added_on(each.date, each.who, result.plan, plan)
        and each.level == plan.parents[each.who].day(each.date).leave.level
    }
  }

  claim if succeeds {
    every date in plan.born.through(plan.last_day()) {
      every who in 0..2 {
        added_on(date, who, result.plan, plan) == 0
          or result.added.any(each => each.date == date and each.who == who)
      }
    }
  }

  // Neither parent is paid less on any date, and all that was added is paid on top of that.
  claim if succeeds and plan.stretch is not none {
    (before, after) = (lay_out(scheme, plan), lay_out(scheme, result.plan))
    after.days.size == before.days.size and every at, day in before.days {
      every who in 0..2 {
        after.days[at].parents[who].paid
          >= day.parents[who].paid + added_on(day.date, who, result.plan, plan)
      }
    }
  }

  // A level ends with the days that it was to keep, or else with no fewer than it would have had.
  claim if succeeds and plan.stretch is some(asked) {
    (before, after) = (lay_out(scheme, plan).ledger, lay_out(scheme, result.plan).ledger)
    every level, days in asked.keep {
      after.accounts[level].unspent() >= days * 8
        or after.accounts[level].unspent() >= before.accounts[level].unspent()
    }
  }

  // A date gets just what was chosen for it, unless rounding was asked for and something was
  // chosen. Then it may get all of its unpaid leave instead.
  claim if succeeds and plan.stretch is some(asked) {
    unrounded = choose(scheme, Plan { ..plan, stretch: none }, Stretch { ..asked, round_up: false })
    every who in 0..2 {
      every date: Date {
        (first, amount) = (unrounded[who].get(date) else 0, added_on(date, who, result.plan, plan))
        amount == first
          or (asked.round_up
            and 0 < first < amount
            and amount == plan.parents[who].day(date).leave.unpaid)
      }
    }
  }

  stretch = plan.stretch else return Stretched { plan, added: [] }

  // The choice isn't told of `round_up`, so it's the same with it and without.
  var chosen =
    choose(scheme, Plan { ..plan, stretch: none }, Stretch { ..stretch, round_up: false })
  if stretch.round_up { chosen = rounded_up(scheme, plan, stretch, chosen) }
  stretched = with_paid(plan, chosen)

  // The draft isn't proved to agree with lay_out, so its answer is checked.
  (was, now) = (lay_out(scheme, plan), lay_out(scheme, stretched))
  if not refuses_no_more(was, now) or not keeps_enough(stretch, was.ledger, now.ledger) {
    panic("stretching never costs paid leave or kept days")
  }

  proof pays_what_was_added(was, now, plan, stretched)
  Stretched { plan: stretched, added: additions(plan, chosen) }
}

// Counts the additions that left some of their date's leave unpaid. With `round_up`, those are the
// dates that rounding tried and left.
pub fn Stretched.partial_count(self) -> Int {
  @added.count(each => @plan.parents[each.who].day(each.date).leave.unpaid > 0)
}

// Rounding takes back nothing that stretching adds without it, and only adds more on the dates that
// stretching chose for that parent.
pub proof fn rounding_keeps_to_chosen_dates(scheme: Scheme, plan: Plan, date: Date, who: Who) {
  require plan.fits_levels(scheme.levels.size) and plan.date_count() <= max_stretched_dates
  require if plan.stretch?.from is some(from) { plan.has_date(from) }
  claim if plan.stretch is some(asked) and Stretched(scheme, plan) returns rounded {
    plain = Plan { ..plan, stretch: Stretch { ..asked, round_up: false } }
    if Stretched(scheme, plain) returns unrounded {
      before = added_on(date, who, unrounded.plan, plain)
      after = added_on(date, who, rounded.plan, plan)
      after == before or 0 < before < after
    }
  }
}

// Says whether neither parent is refused more leave on any date than before.
fn refuses_no_more(before: Timeline, after: Timeline) -> Bool {
  for at, day in before.days {
    for who, own in day.parents {
      if refused(after.days[at].parents[who]) > refused(own) { return false }
    }
  }

  true
}

fn refused(day: ParentDay) -> Portion { day.refusal?.amount else 0 }

fn with_paid(plan: Plan, chosen: [Map<Date, Portion>; 2]) -> Plan {
  claim is_stretch_of(result, plan)
  claim every who in 0..2 {
    every date: Date {
      added_on(date, who, result, plan) == (chosen[who].get(date) else 0)
    }
  }

  parents = [plan.parents[0].with_paid(chosen[0]), plan.parents[1].with_paid(chosen[1])]
  changed = Plan { born: plan.born, preschool: plan.preschool, parents }
  proof ends_alike(changed, plan)
  changed
}

// One parent's unpaid leave on one date, which is still to try.
data Candidate { date: Date, place: Place, unpaid: Portion }

// Returns how much each parent should add on each date.
fn choose(scheme: Scheme, plan: Plan, stretch: Stretch) -> [Map<Date, Portion>; 2] {
  claim succeeds == ages_fit_calendar(scheme, plan.born)
  claim if succeeds {
    every who in 0..2 {
      every _, amount in result[who] { amount > 0 }
    }
  }

  var draft = Draft(scheme, plan), chosen = [Map<Date, Portion>(), Map<Date, Portion>()]
  var to_try = List.filled_by(draft.months.size, month => {
    candidates_in(month, draft, plan, stretch.from else plan.born)
  })

  while lowest_month(draft, to_try) is some(month) {
    if stretch.monthly_income is some(enough) and draft.totals[month] >= enough { break }
    Candidate { date, place, unpaid } = to_try[month][0]
    is_added = draft.try_adding(place, 1, (before, after) => keeps_enough(stretch, before, after))
    if is_added { chosen[place.who].get_or_insert(date, 0) += 1 }
    if not is_added or chosen[place.who].get(date) == unpaid { _ = to_try[month].remove(0) }
  }

  chosen
}

// Lists the best paid first. The sort is stable, so a tie goes by date and then by parent.
fn candidates_in(month: Size, draft: Draft, plan: Plan, from: Date) -> List<Candidate> {
  days = draft.months[month].days
  var found = List<Candidate>()
  for at, day in days {
    for who, parent in plan.parents {
      unpaid = parent.day(day.date).leave.unpaid
      if day.date >= from and unpaid > 0 and day.rates[who] > 0 {
        found.push(Candidate { date: day.date, place: Place { month, day: at, who }, unpaid })
      }
    }
  }

  found.sorted_by(each => -days[each.place.day].rates[each.place.who].units)
}

// Of the months with leave still to try, finds the earliest that has the lowest total.
fn lowest_month(draft: Draft, to_try: [List<Candidate>]) -> Size? {
  months = List.filled_by(to_try.size, month => Size(month))
  months.filter(month => not to_try[month].is_empty()).min_by(month => draft.totals[month])
}

// Gives each chosen date the rest of its unpaid leave, by date and then by parent. The rest has to
// pass the same test as an eighth, or else the date stays as it was chosen.
fn rounded_up(
  scheme: Scheme,
  plan: Plan,
  stretch: Stretch,
  chosen: [Map<Date, Portion>; 2],
) -> [Map<Date, Portion>; 2] {
  claim succeeds == ages_fit_calendar(scheme, plan.born)
  claim if succeeds {
    every who in 0..2 {
      every date: Date {
        (was, now) = (chosen[who].get(date), result[who].get(date))
        unpaid = plan.parents[who].day(date).leave.unpaid
        now == was or (was is some(amount) and amount < unpaid and now == unpaid)
      }
    }
  }

  var draft = Draft(scheme, with_paid(plan, chosen)), rounded = copy chosen
  for Addition { date, who, amount, .. } in additions(plan, chosen) {
    unpaid = plan.parents[who].day(date).leave.unpaid
    if amount == unpaid { continue }
    is_added = draft.try_adding(draft.place_of(date, who), unpaid - amount, (before, after) => {
      keeps_enough(stretch, before, after)
    })

    if is_added { rounded[who][date] = unpaid }
  }

  rounded
}

// Says whether no level's remaining days have both fallen and ended up under what it should keep.
fn keeps_enough(stretch: Stretch, before: Ledger, after: Ledger) -> Bool {
  stretch.keep.all((level, days) => {
    after.accounts[level].remaining() >= min(before.accounts[level].remaining(), days * full_day)
  })
}

fn additions(plan: Plan, chosen: [Map<Date, Portion>; 2]) -> List<Addition> {
  claim every each in result {
    chosen[each.who].get(each.date) == each.amount
      and each.level == plan.parents[each.who].day(each.date).leave.level
  }

  claim every date in plan.born.through(plan.last_day()) {
    every who in 0..2 {
      if chosen[who].has(date) { result.any(each => each.date == date and each.who == who) }
    }
  }

  var found = List<Addition>()
  for date in plan.born.through(plan.last_day()) {
    for who, parent in plan.parents {
      amount = chosen[who].get(date) else continue
      found.push(Addition { date, who, level: parent.day(date).leave.level, amount })
    }
  }

  found
}
