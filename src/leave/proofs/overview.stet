// Steps in the proofs of Overview.new's claims.
part of overview

// Days that follow a stretched plan have the dates, the work and the vacation of the original.
proof fn follows_original(days: [Day], stretched: Plan, plan: Plan) {
  require is_stretch_of(stretched, plan)
  require days.map(day => day.date) == stretched.born.through(stretched.last_day())
  require every day in days {
    every who in 0..2 {
      day.parents[who].worked == stretched.parents[who].day(day.date).worked
    }
  }

  require every day in days {
    every who in 0..2 {
      day.parents[who].accounts_for(stretched.parents[who].day(day.date))
    }
  }

  claim days.map(day => day.date) == plan.born.through(plan.last_day())
  claim every day in days {
    every who in 0..2 {
      day.parents[who].worked == plan.parents[who].day(day.date).worked
    }
  }

  claim every day in days {
    every who, own in day.parents {
      if plan.parents[who].days_off.has(day.date) {
        own.worked == 0 and own.paid == 0 and own.refusal is none
      }
    }
  }

  prove every who in 0..2 {
    every date: Date {
      if plan.parents[who].days_off.has(date) { stretched.parents[who].day(date).leave.paid == 0 }
    }
  }
}

// A notice that's in time for its first day is in time for all of them.
proof fn covers_in_time(notices: [Notice], who: Int, period: NoticePeriod, date: Date) {
  require every shown in notices {
    if shown.who == who { is_in_time(shown.due, period, shown.from) }
  }

  claim if any shown in notices { shown.who == who and shown.from <= date <= shown.to } {
    is_told_in_time(notices, who, period, date)
  }
}

spec fn is_told_in_time(notices: [Notice], who: Int, period: NoticePeriod, date: Date) -> Bool {
  any shown in notices {
    shown.who == who and shown.from <= date <= shown.to and is_in_time(shown.due, period, date)
  }
}
