// The library's entry point: everything that there is to show about one plan.
part proofs/overview

import time { Date }
import ./care { Gap }
import ./income { Month }
import ./notice { Notice, counted_back, is_away, is_in_time, period_for }
import ./plan { Plan }
import ./scheme { NoticePeriod, Scheme }
import ./stretch { Stretched, is_stretch_of }
import ./timeline { Day, Timeline, ages_fit_calendar, lay_out }

pub data Overview {
  timeline: Timeline,
  months: List<Month>,
  gaps: List<Gap>,
  notices: List<Notice>,
  stretched: Stretched?,  // If the plan has a `stretch`, all the above is of the stretched plan.
}

// A plan that asks for more than the scheme gives is no failure: its days have refusals.
pub fn Overview.new(scheme: Scheme, plan: Plan) -> Overview {
  require plan.fits_levels(scheme.levels.size)

  // It only fails if an age limit or a notice falls outside the calendar.
  claim if fails and ages_fit_calendar(scheme, plan.born) {
    any parent in plan.parents {
      any date: Date {
        is_away(parent, date)
          and counted_back(date, period_for(scheme.notice, parent.employer)) is none
      }
    }
  }

  // So all that's claimed of these three functions holds of the overview.
  claim if succeeds { (result.stretched is none) == (plan.stretch is none) }
  claim if succeeds {
    if result.stretched is some(stretched) {
      identical(stretched, Stretched(scheme, plan))
        and result.timeline == lay_out(scheme, stretched.plan)
    } else {
      result.timeline == lay_out(scheme, plan)
    }
  }

  claim if succeeds { result.notices == notice.notices(scheme.notice, plan) }

  // Whichever day a parent is away, a notice names it, and is due in time for their employer.
  claim if succeeds {
    every who, parent in plan.parents {
      every date: Date {
        if is_away(parent, date) {
          any shown in result.notices {
            shown.who == who
              and shown.from <= date <= shown.to
              and is_in_time(shown.due, period_for(scheme.notice, parent.employer), date)
          }
        }
      }
    }
  }

  // A parent on vacation is at home, and nothing is drawn or refused for them.
  claim if succeeds {
    every day in result.timeline.days {
      every who, own in day.parents {
        if plan.parents[who].days_off.has(day.date) {
          own.worked == 0 and own.paid == 0 and own.refusal is none
        }
      }
    }
  }

  // No notice begins or ends on its parent's vacation.
  claim if succeeds {
    every shown in result.notices {
      not plan.parents[shown.who].days_off.has(shown.from)
        and not plan.parents[shown.who].days_off.has(shown.to)
    }
  }

  // Each gap is real, and as long as the parents' work exceeds one day.
  claim if succeeds {
    every gap in result.gaps {
      plan.born <= gap.date < plan.preschool
        and gap.amount > 0
        and gap.amount
          == plan.parents[0].day(gap.date).worked + plan.parents[1].day(gap.date).worked - 8
    }
  }

  // No day is overlooked on which the parents work too much between them for one to be home.
  claim if succeeds {
    every date: Date {
      if plan.born <= date < plan.preschool
          and plan.parents[0].day(date).worked + plan.parents[1].day(date).worked > 8 {
        result.gaps.any(gap => gap.date == date)
      }
    }
  }

  // Stretching changes nobody's hours, so only the timeline needs the stretched plan.
  stretched: Stretched? = if plan.stretch is none { none } else { Stretched(scheme, plan) }
  timeline = lay_out(scheme, if stretched is some(done) { done.plan } else { plan })
  proof follows_original(
    timeline.days,
    if stretched is some(done) { done.plan } else { plan },
    plan,
  )
  prove every date: Date {
    if plan.born <= date < plan.preschool {
      timeline.days.get(time.days_between(plan.born, date)) is some(day) and day.date == date
    }
  }

  months = income.by_month(scheme.levels, plan, timeline.days)
  gaps = care.gaps(timeline.days, plan.preschool)
  notices = notice.notices(scheme.notice, plan)
  prove every who, parent in plan.parents {
    every date: Date {
      if is_away(parent, date) {
        any shown in notices { shown.who == who and shown.from <= date <= shown.to }
      }
    }
  }

  prove every who, parent in plan.parents {
    every date: Date {
      if is_away(parent, date) {
        is_told_in_time(notices, who, period_for(scheme.notice, parent.employer), date)
      }
    }
  } by {
    covers_in_time(notices, who, period_for(scheme.notice, parent.employer), date)
  }

  Overview { timeline, months, gaps, notices, stretched }
}
