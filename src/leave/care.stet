// Finds the days before preschool when nobody is home.
import time { Date }
import ./timeline { Day }
import ./units { Portion, overlap }

// The part of a date when both parents are at work, even if they stagger their hours.
pub data Gap { date: Date, amount: Portion }

spec fn work_on(day: Day) -> Int { day.parents[0].worked + day.parents[1].worked }

pub fn gaps(days: [Day], preschool: Date) -> List<Gap> {
  claim every day in days {
    if day.date < preschool and work_on(day) > 8 { result.any(gap => gap.date == day.date) }
  }

  claim every gap in result {
    gap.date < preschool
      and gap.amount > 0
      and days.any(day => day.date == gap.date and gap.amount == work_on(day) - 8)
  }

  var found = List<Gap>()
  for day in days {
    amount = overlap(day.parents[0].worked, day.parents[1].worked)
    if day.date < preschool and amount > 0 { found.push(Gap { date: day.date, amount }) }
  }

  found
}
