# Two Parents' Leave Plan

A library, with a small command, that lays two parents' leave over their work calendars. It shows the days drawn, the planned days that won't be paid, gaps in care before preschool, days about to expire, when to notify each employer, and monthly income before tax.

    stet build
    tmp/main examples/scheme.json examples/plan.json

That prints [examples/report.txt](examples/report.txt). The exit code is 0 for a report, even one with gaps, 1 for a mistake in a file, 2 for a wrong command line or an unreadable file, and 3 for lost output.

## The scheme
The personnel office writes this. [examples/scheme.json](examples/scheme.json) resembles Sweden's, but its figures are only an illustration, and [NOTES.md](NOTES.md) lists the rules that a scheme can't express.

| Field | Meaning |
|-|-|
| `levels` | The benefit levels, best paid first. Each has a `name`, `reserved_days_each`, `shared_days` and `pay`. |
| a level's `pay` | A day pays `percent` of 1/365 of twelve months' salary, counted up to `yearly_ceiling`, and at least `daily_minimum`. Each is optional. |
| `together` | Both parents can be paid at once for this many `days`, while the child is younger than `before_age_months`. |
| `deadlines` | When the child is `age_months` old, all but `keep_days` of the family's days expire. |
| `notice` | The `usual` notice, and that of any `employers` who differ, in `months`, `weeks` or `days`. |

## The plan
The parents write this, as in [examples/plan.json](examples/plan.json). It has the dates `born` and `preschool`, any `holidays` that both have off, and two `parents`:

| Field | Meaning |
|-|-|
| `name`, `employer`, `monthly_salary` | The salary is in kronor. With no job, give 0 and `"work": [{}]`. |
| `work` | The usual week, such as `[{"mon-thu": 1, "fri": 0.5}]`. Several weeks take turns, from the week of the date `first_work_week`. |
| `days_off` | Optional vacation. Like `holidays`, it lists dates or runs such as `"2028-07-31..2028-08-25"`. No holidays are built in. |
| `leave` | Periods, each with `from`, `to` (included) and `weeks`, such as `[{"mon-wed,fri": {"paid": "3/4", "unpaid": "1/4"}}]`. Several weeks take turns, from the week of `from`. A day is drawn from the first level unless it names a `level`. |

Every fraction is a whole number of eighths of a full working day. A parent works whatever of their usual hours fits beside `paid` and `unpaid`, so to stay home all day, make those add up to 1. To stretch the days, move time from `paid` to `unpaid`, and see what it does to the income.

## The library
It's in src/leave/, and uses no files or clock. Build a `Scheme` and a `Plan` yourself, or read them from JSON, and ask for their `Overview`. Its amounts of time are in eighths. From a module in src/:

```stet
import ./leave/files
import ./leave/overview { Overview }

pub fn uncovered_dates(scheme_json: Str, plan_json: Str) -> List<Text> {
  scheme = files.read_scheme(scheme_json)
  overview = Overview(scheme, files.read_plan(plan_json, scheme))
  overview.gaps.map(gap => "{gap.date}")
}
```

## What's proved
For every scheme and plan that gets an answer:
- Used, remaining and expired days are whole eighths, and add up to the scheme's entitlement, for each level's reserved and shared days. What a parent is counted as having used is what they were paid.
- A parent's draw never touches the other's reserved days, and nobody is paid more than their own and the shared days.
- A parent's work and paid leave never exceed one full day.
- Days together stay within the scheme's number and its age limit.
- From a deadline on, no more is paid than it lets the family keep.
- The ledger pays less than it's asked for only when the parent has no days left at that level, or a limit on days together stops it.
- Every date before preschool on which the parents' work adds up to more than one day is listed as a gap. Working out a parent's hours from their weekly plans is only tested.
- Each notice is due a full notice period before the first day away that it names. Finding those days, and the employer's period, is only tested.

## What's only tested
Income, which days expire and when, the reason given for an unpaid day, reading the files and the report's text. Tests use worked examples, damaged files, a plan that spans 9,999 years, and random families that are compared with a plain model.

If you build a `Scheme` or a `Plan` in code, its ranges, the order of its periods and its levels are checked at run time, and a wrong one panics. The JSON readers refuse those with a message.
