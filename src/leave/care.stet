// Finds the days before preschool when nobody is home.
import time { Date }
import ./timeline { Day }
import ./units { Portion, overlap }

// The part of a date when both parents are at work, even if they stagger their hours.
pub data Gap { date: Date, amount: Portion }

pub fn gaps(days: [Day], preschool: Date) -> List<Gap> {
  var found = List<Gap>()
  for day in days {
    amount = overlap(day.parents[0].worked, day.parents[1].worked)
    if day.date < preschool and amount > 0 { found.push(Gap { date: day.date, amount }) }
  }

  found
}
