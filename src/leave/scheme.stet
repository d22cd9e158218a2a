// What the personnel office supplies.
import unicode
import ./units { Amount }

// The limit is more than two parents could draw in the calendar's 10,000 years.
pub type WholeDays = Int where 0 <= it <= 10_000_000

// The child's age in months.
pub type Age = Int where it >= 1

pub type Percent = Decimal(2) where 0 <= it <= 100

pub data Scheme {
  levels: List<Level>,  // A deadline keeps the earlier ones first, so list the best paid first.
  together: Together,
  deadlines: List<Deadline>,
  notice: NoticeRules,
} where levels.size >= 1, "a scheme needs a benefit level"

pub data Level { name: Text, reserved_days_each: WholeDays, shared_days: WholeDays, pay: Pay }

// A day pays a percentage of 1/365 of the yearly salary up to the ceiling, but no less than the
// minimum. A flat rate has only a minimum.
pub data Pay { percent: Percent = 0, yearly_ceiling: Amount? = none, daily_minimum: Amount = 0 }

// Both parents can be paid at once for this many days, before the child reaches this age.
pub data Together { days: WholeDays, before_age_months: Age }

// On the day that the child reaches this age, all but `keep_days` of the family's days expire.
pub data Deadline { age_months: Age, keep_days: WholeDays }

// How long before leave an employer has to be told. One that isn't listed gets the usual notice.
pub data NoticeRules { usual: NoticePeriod, employers: Map<Text, NoticePeriod> = Map() }
pub type NoticePeriod = months(Size) | weeks(Size) | days(Size)

// Two names are one employer's if they have the same key. The office and the parents each type or
// paste the name, so its capitals, spaces, punctuation and invisible characters may differ.
pub fn employer_key(name: Str) -> Text {
  words = unicode.split_where(name, char => {
    char.is_space() or unicode.is_punctuation_or_symbol(char) or unicode.is_default_ignorable(char)
  })

  unicode.name_key(words.join(""))
}
