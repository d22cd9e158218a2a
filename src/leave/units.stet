// What everything else counts in: eighths of a day, kronor, and the two parents.

pub const full_day = 8

// Any amount of time, in eighths of a full working day.
pub type Eighths = Int where it >= 0

// A part of one day, in eighths.
pub type Portion = Int where 0 <= it <= full_day

// A parent's position in the plan.
pub type Who = Int where 0 <= it <= 1

pub type Kronor = Decimal(2)

// This only keeps the sums of amounts from overflowing.
pub const max_amount = 1_000_000_000_000

// A salary or a rate.
pub type Amount = Kronor where 0 <= it <= max_amount

// Returns the least part of a day that two parents' portions must share, however they're staggered.
pub fn overlap(first: Portion, second: Portion) -> Portion {
  claim result == if first + second > 8 { first + second - 8 } else { 0 }

  max(first + second - full_day, 0)
}

// Writes a number of days as people do, such as "12 3/4".
pub fn days_text(amount: Eighths) -> Text {
  whole = amount / full_day
  rest = amount % full_day
  if rest == 0 { return "{whole}" }
  divisor = rest.gcd(full_day)
  fraction = "{rest / divisor}/{full_day / divisor}"
  if whole == 0 { fraction } else { "{whole} {fraction}" }
}

expect [0, 1, 4, 8, 102].map(amount => days_text(amount)) == ["0", "1/8", "1/2", "1", "12 3/4"]
