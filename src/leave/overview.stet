// The library's entry point: everything that there is to show about one plan.
import time { Date }
import ./care { Gap }
import ./income { Month }
import ./notice { Notice }
import ./plan { Plan }
import ./scheme { Scheme }
import ./timeline { Timeline, lay_out }

pub data Overview {
  timeline: Timeline,
  months: List<Month>,
  gaps: List<Gap>,
  notices: List<Notice>,
}

// A plan that asks for more than the scheme gives is no failure: its days have refusals.
pub fn Overview.new(scheme: Scheme, plan: Plan) -> Overview {
  require plan.fits_levels(scheme.levels.size)

  // No day is overlooked on which the parents work too much between them for one to be home.
  claim if succeeds {
    every date: Date {
      if plan.born <= date < plan.preschool
          and plan.parents[0].day(date).worked + plan.parents[1].day(date).worked > 8 {
        result.gaps.any(gap => gap.date == date)
      }
    }
  }

  timeline = lay_out(scheme, plan)
  prove every date: Date {
    if plan.born <= date < plan.preschool {
      timeline.days.get(time.days_between(plan.born, date)) is some(day) and day.date == date
    }
  }

  months = income.by_month(scheme.levels, plan, timeline.days)
  gaps = care.gaps(timeline.days, plan.preschool)
  Overview { timeline, months, gaps, notices: notice.notices(scheme.notice, plan) }
}
