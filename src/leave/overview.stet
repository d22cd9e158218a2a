// The library's entry point: everything that there is to show about one plan.
import ./care { Gap }
import ./income { Month }
import ./notice { Notice }
import ./plan { Plan }
import ./scheme { Scheme }
import ./timeline { Timeline, lay_out }

pub data Overview {
  timeline: Timeline,
  months: List<Month>,
  gaps: List<Gap>,
  notices: List<Notice>,
}

// A plan that asks for more than the scheme gives is no failure: its days have refusals.
pub fn Overview.new(scheme: Scheme, plan: Plan) -> Overview {
  require plan.fits_levels(scheme.levels.size)

  timeline = lay_out(scheme, plan)
  months = income.by_month(scheme.levels, plan, timeline.days)
  gaps = care.gaps(timeline.days, plan.preschool)
  Overview { timeline, months, gaps, notices: notice.notices(scheme.notice, plan) }
}
