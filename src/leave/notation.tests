test "an amount is a JSON number, whose exponent doesn't count as decimals" {
  valid = each("41500", "41500.0", "41500.00", "4.15e4", "4.15E+004")
  expect UnboundedKronor.read(valid) == UnboundedKronor { kronor: 41_500 }
  invalid = each("4.150e4", "41.", ".5", "+41", "041", " 41", "1.000.000", "41,000", "")
  expect UnboundedKronor.read(invalid) is none
}

test "a fraction reads back from its text" (fraction: Fraction) {
  expect Fraction.read("{fraction}") == fraction
}

test "a fraction can be written in several ways" {
  expect Fraction.read(each("0.75", "0.750", "3/4", "6/8", "75/100")) == Fraction { eighths: 6 }
}

test "nothing is rounded to an eighth" {
  text = each("0.8", "0.1251", "1/3", "9/8", "2", "-0.5", "1/0", "", "18446744073709551615/1")
  expect Fraction.read(text) is none
}

test "dates are one date or a run in order" {
  text = each("2027-07-05", "2027-07-05..2027-07-30")
  expect Dates.read(text) is some(dates) and "{dates}" == text
  expect Dates.read(each("2027-07-30..2027-07-05", "2027-07-05..", "2027-02-29")) is none
}

test "weekdays are names and runs, within one week" {
  expect read_weekdays("mon-wed, sun") == [Weekday.mon, :tue, :wed, :sun]
  expect read_weekdays(each("", "sun-mon", "tue-mon", "mon,", "monday", "mon-")) is none
}
