// How people write amounts, fractions, weekdays and runs of dates in their files.
import json
import time { Date }
import ./units { Amount, Kronor, Portion, days_text, full_day, max_amount }

// An amount is read in two steps, so that each mistake gets its own message. This one is about how
// it's written, whatever its sign or size. Kronor's own reader won't do, since it accepts extra
// zeros, and would take 41.000 for 41 kronor.
pub data UnboundedKronor { kronor: Kronor }

// The second step is that it's in an Amount's range. A `where`'s message has to be a plain literal,
// so a test in files.tests holds this one to max_amount.
pub type BoundedKronor = UnboundedKronor
  where Amount.of(it.kronor) is not none, "must be 0 to 1000000000000"

UnboundedKronor is Shown {
  fn text(self) -> Text { @kronor.text() }
}

pub UnboundedKronor is FromText {
  is_number = true
  misfit = "must be a number from 0 to {max_amount}, with at most 2 digits after the point"

  fn read(text: Str) -> UnboundedKronor? {
    if text.cut('.') is (_, some(after)) and after.skip(0, digits) > 2 { return none }
    number = try json.Number.of(text)  // Even in quotes, it can't be "41." or ".5".
    UnboundedKronor { kronor: try json.try_decode<Kronor>(number.source) }
  }
}

const digits = ascii_set("0123456789")

// A part of a day, written as 1, 0.75 or "3/4".
pub data Fraction { eighths: Portion }

Fraction is Shown {
  fn text(self) -> Text { days_text(@eighths) }
}

pub Fraction is FromText {
  is_number = true
  misfit = "must be a whole number of eighths from 0 to 1, such as 1, 0.5 or 3/8"

  fn read(text: Str) -> Fraction? {
    (numerator, denominator) = try read_ratio(text)
    if denominator == 0 or numerator * full_day % denominator != 0 { return none }
    Fraction { eighths: try Portion.of(try Int.of(numerator * full_day / denominator)) }
  }
}

type Thousandths = Decimal(3)

fn read_ratio(text: Str) -> (i128, i128)? {
  (above, some(below)) = text.cut('/') else return (i128((try Thousandths.read(text)).units), 1000)

  (i128(try above.to_u64()), i128(try below.to_u64()))
}

// One date, or a run that includes both of its ends, written as "2027-07-05..2027-07-30".
pub data Dates { first: Date, last: Date }

Dates is Shown {
  fn text(self) -> Text {
    if @first == @last { "{@first}" } else { "{@first}..{@last}" }
  }
}

pub Dates is FromText {
  misfit = "must be a date, or two in order, such as 2027-07-05..2027-07-30"

  fn read(text: Str) -> Dates? {
    (before, after) = text.cut_text("..")
    first = try Date.parse(before)
    last = try Date.parse(after else before)
    if first <= last { Dates { first, last } } else { none }
  }
}

pub type Weekday = mon | tue | wed | thu | fri | sat | sun

// Reads a list such as "mon-wed,fri".
pub fn read_weekdays(text: Str) -> List<Weekday>? {
  var weekdays = List<Weekday>()
  for run in text.split(',') {
    (before, after) = run.cut('-')
    first = Int(try Weekday.from_name(before.trim()))
    last = Int(try Weekday.from_name((after else before).trim()))
    if first > last { return none }
    for position in first..=last { weekdays.push(Weekday.all[position]) }
  }

  weekdays
}
