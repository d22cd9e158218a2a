// Gathers the leave that's refused into the rows of the report.
import time { Date }
import ./leave/timeline { Day, Reason, Refusal }
import ./leave/units { Eighths, Who }

// From the first date to the last, all of a parent's dates with paid leave at this level are
// refused, wholly or partly, for this reason.
pub data RefusedDays {
  who: Who,
  level: Size,
  reason: Reason,
  first: Date,
  last: Date,
  amount: Eighths,
}

spec fn RefusedDays.covers(self, day: Day) -> Bool {
  @first <= day.date <= @last and day.parents[@who].level == @level
}

// If it covers the day, that's refused for its reason, or else has no paid leave.
spec fn RefusedDays.is_true_of(self, day: Day) -> Bool {
  own = day.parents[@who]
  not @covers(day)
    or if own.refusal is some(refusal) { refusal.reason == @reason } else { own.paid == 0 }
}

// The sort is stable, so the rows go by first date and then by parent.
pub fn refused_days(days: [Day]) -> List<RefusedDays> {
  // No row spans leave that's paid in full, or refused for another reason.
  claim every row in result {
    every day in days { row.is_true_of(day) }
  }

  // No refusal is left out.
  claim every who in 0..2 {
    every day in days {
      day.parents[who].refusal is none or any row in result { row.who == who and row.covers(day) }
    }
  }

  (refused_to(0, days) + refused_to(1, days)).sorted_by(row => row.first)
}

fn refused_to(who: Who, days: [Day]) -> List<RefusedDays> {
  require every at in 1..days.size { days[at - 1].date < days[at].date }
  claim every row in result {
    row.who == who and every day in days { row.is_true_of(day) }
  }

  claim every day in days {
    day.parents[who].refusal is none or any row in result { row.covers(day) }
  }

  prove every later in 0..days.size {
    every at in 0..later { days[at].date < days[later].date }
  }

  var rows = List<RefusedDays>()
  var open = Map<Size, Size>()  // By level, the position of the row that hasn't ended.
  for done, Day { date, parents } in days {
    invariant every row in rows { row.who == who }
    invariant every row in rows { done > 0 and row.first <= row.last <= days[done - 1].date }
    invariant every row in rows {
      every day in days { row.is_true_of(day) }
    }

    invariant every level, at in open { at < rows.size and rows[at].level == level }
    invariant every level, at in open {
      every day in days[..done] {
        if day.date > rows[at].last and day.parents[who].level == level {
          day.parents[who].paid == 0 and day.parents[who].refusal is none
        }
      }
    }

    invariant every day in days[..done] {
      day.parents[who].refusal is none or any row in rows { row.covers(day) }
    }

    own = parents[who]
    if own.refusal is some(Refusal { amount, reason }) {
      if open.get(own.level) is some(at) and rows[at].reason == reason {
        rows[at].last = date
        rows[at].amount += amount
      } else {
        open[own.level] = rows.size
        rows.push(RefusedDays { who, level: own.level, reason, first: date, last: date, amount })
      }
    } else if own.paid > 0 {
      _ = open.swap_remove(own.level)
    }
  }

  rows
}
