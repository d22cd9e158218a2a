# Two Parents' Leave Plan

This is a library, with a small command, for planning parental leave. It's for the employees of a Swedish hearing aid company, who ask how to make their leave last until preschool begins, and for the personnel office that advises them.

The office writes the benefit's rules in a *scheme*, and two parents write their work and their leave in a *plan*. From those, the report shows the days drawn, the planned days that won't be paid, gaps in care before preschool, days about to expire, when to notify each employer, and monthly income before tax. It can also choose which unpaid leave to take paid, so that the days last.

## A first report
In [examples/summer.json](examples/summer.json), Elin is home from the birth until the end of July. Jonas then takes four weeks, and leaves his Fridays unpaid.

```json
{
  "born": "2027-06-07",
  "preschool": "2027-09-01",
  "parents": [
    {
      "name": "Elin", "employer": "Klang Hörsel AB", "monthly_salary": 41000,
      "work": [{"mon-fri": 1}],
      "leave": [{"from": "2027-06-07", "to": "2027-07-31", "weeks": [{"mon-fri": {"paid": 1}}]}]
    },
    {
      "name": "Jonas", "employer": "Region Skåne", "monthly_salary": 34500,
      "work": [{"mon-fri": 1}],
      "leave": [{"from": "2027-08-02", "to": "2027-08-27",
                 "weeks": [{"mon-thu": {"paid": 1}, "fri": {"unpaid": 1}}]}]
    }
  ]
}
```

From the project's folder, build the command, and give it a scheme and that plan:

    stet build
    tmp/main examples/scheme.json examples/summer.json

It prints this report:

```text
Days at the end of 2027-08-31
level   for     entitlement  Elin drew  Jonas drew  remaining  expired
income  Elin             90         40           0         50        0
income  Jonas            90          0          16         74        0
income  either          210          0           0        210        0
flat    Elin              0          0           0          0        0
flat    Jonas             0          0           0          0        0
flat    either           90          0           0         90        0
Taken together: 0 of 60

Planned days that won't be paid: none

Gaps in care before preschool on 2027-09-01
week of     days  uncovered
2027-08-30     2  mon, tue

Days that expire unless more are drawn
draw before  age       level   for Elin  for Jonas  for either
2031-06-07   4 years   income         2         26         210
2031-06-07   4 years   flat           0          0          90
2039-06-07   12 years  income        48         48           0

Employers to notify
by          parent  employer         notice    away from   to
2027-04-07  Elin    Klang Hörsel AB  2 months  2027-06-07  2027-07-30
2027-05-02  Jonas   Region Skåne     3 months  2027-08-02  2027-08-27
Elin gets the usual notice: the scheme lists "Region Skåne", but not "Klang Hörsel AB".

Monthly income, in kronor before tax
month    Elin: days   benefit    salary  Jonas: days   benefit    salary     total
2027-06          18  18828.18   7454.55            0      0.00  34500.00  60782.73
2027-07          22  23012.22      0.00            0      0.00  34500.00  57512.22
2027-08           0      0.00  41000.00           16  14082.88   3136.36  58219.24
```

So all of their paid leave is granted, but nobody is home on August 30 and 31. For a longer plan, with vacation, parts of days and work weeks that take turns, see [examples/plan.json](examples/plan.json) and [its report](examples/report.txt).

The exit code is 0 for a report, even one with gaps, 1 for a mistake in a file, 2 for a wrong command line or an unreadable file, and 3 for lost output.

In both files, an amount in kronor has at most two digits after its point, even if they're zeros or the amount is in quotes. So `41.000` is refused, with the field's name: write `41000`.

## The scheme
The personnel office writes this. [examples/scheme.json](examples/scheme.json) resembles Sweden's, but its figures are only an illustration.

| Field | Meaning |
|-|-|
| `levels` | The benefit levels, best paid first. Each has a `name`, `reserved_days_each`, `shared_days` and `pay`. |
| a level's `pay` | A day pays `percent` of 1/365 of twelve months' salary, counted up to `yearly_ceiling`, and at least `daily_minimum`. Each is optional. |
| `together` | Both parents can be paid at once for this many `days`, while the child is younger than `before_age_months`. |
| `deadlines` | When the child is `age_months` old, all but `keep_days` of the family's days expire. |
| `notice` | The `usual` notice, and that of any `employers` who differ, in `months`, `weeks` or `days`. An employer that isn't listed, or is misspelled, gets the usual notice. If the scheme lists any, the report says so under the notices. |

## The plan
The parents write this, as in [examples/plan.json](examples/plan.json). It has the dates `born` and `preschool`, any `holidays` that both have off, an optional `stretch` (below), and two `parents`:

| Field | Meaning |
|-|-|
| `name`, `employer`, `monthly_salary` | The salary is in kronor. With no job, give 0 and `"work": [{}]`. |
| `work` | The usual week, such as `[{"mon-thu": 1, "fri": 0.5}]`. Several weeks take turns, from the week of the date `first_work_week`. |
| `days_off` | Optional vacation. Like `holidays`, it lists dates or runs such as `"2028-07-31..2028-08-25"`. No holidays are built in. |
| `leave` | Periods, each with `from`, `to` (included) and `weeks`, such as `[{"mon-wed,fri": {"paid": "3/4", "unpaid": "1/4"}}]`. Several weeks take turns, from the week of `from`. A day is drawn from the first level unless it names a `level`. |

Every fraction is a whole number of eighths of a full working day. A parent works whatever of their usual hours fits beside `paid` and `unpaid`, so to stay home all day, make those add up to 1.

Vacation saves days. On a date in their own `days_off`, even at a weekend, a parent is at home on their salary and has no leave, whatever a period says. The period's weeks keep taking turns, and it gets no longer. Leave on one of the `holidays` is drawn, and costs salary, as on any other day. A date that's in both lists is vacation.

## Days that won't be paid
The report lists these under "Planned days that won't be paid". A row is for one parent, level and reason. It ends once that parent has a date with paid leave at that level which is paid in full, or refused for another reason. Other dates, such as weekends, don't end it. Rows go by first date, and then by the parent who's listed first.

When both parents can't be paid on one date, the one who's listed first is paid first. If either limit on days together refuses any leave, a line under the rows says so.

## Stretching the days
Write the time that you're home as `unpaid` leave, add `stretch` to the plan, and the report says which of it to take paid. [examples/stretch.json](examples/stretch.json) is the example family with all of its leave unpaid at the first level, and this line:

    "stretch": {"monthly_income": 48447.18, "keep": {"income": 30}},

Run it with:

    tmp/main examples/scheme.json examples/stretch.json

That prints [examples/stretch_report.txt](examples/stretch_report.txt). The family draws 182 1/2 days instead of 327 1/2, and its lowest month is no worse. The whole report is of the stretched plan, and it ends with what was added:

    Days added by stretching
    month    parent  level     days  dates
    2027-06  Elin    income      18  7-11, 14-18, 21-25, 28-30
    2027-06  Jonas   income  13 1/2  7-11, 14-18, 21-23, 24 (1/2)
    ...
    Lowest month: 2028-02, at 48481.53
    Months under 48447.18: none

| Optional field | Meaning |
|-|-|
| `monthly_income` | The family's total that is enough for a month. Months that fall short are listed, and the exit code is still 0. Without it, stretching adds all that it can. |
| `keep` | Whole days to save at the plan's end, by level, counting reserved and shared days together. Days that would expire before then can be drawn even if fewer remain. |
| `from` | One of the plan's dates, and the birth if left out. Nothing is added before it, and the last two lines begin with its month. |
| `round_up` | `true` to round up the odd fractions that stretching leaves, as below. It's `false` if left out. |

Unpaid leave becomes paid an eighth at a time, at that day's level, unless the level pays that parent nothing:

1. Of the months with unpaid leave still to try, take the one with the lowest total, and the earliest on a tie. Stop if there's none, or if it has `monthly_income`.
2. Try its leave with the highest daily rate. On a tie, take the earliest date, and then the parent who's listed first.
3. Add the eighth if it would be paid, neither parent would be paid less leave on any date, and no level's remaining days would fall and end up under its `keep`. Otherwise that parent's date isn't tried again.

This is a fixed rule, which may miss a better choice. A plan with `stretch` can have at most 5,000 dates.

With `"round_up": true`, stretching first runs as above. Then each date on which it turned only a part of a parent's unpaid leave into paid gets the rest too, at the same level. That goes by date, and then by the parent who's listed first. Even a single eighth is rounded up, but to no more than the date's unpaid leave, so half a day of it is shown as "(1/2)". The whole report is of the rounded plan, and a month may end further above `monthly_income`. The example family would draw 190 1/2 days instead of 182 1/2.

The whole rest of a date has to pass step 3. So a date keeps its fraction if the rest wouldn't all be paid, or would cost either parent paid leave, or days that you asked to `keep`. It doesn't get a part of the rest. The report adds up both parents' counts of such dates, and if there are any, says so before "Lowest month":

    Not rounded up: 10 dates, whose rest wouldn't be paid or would cost paid leave or kept days.

## Limits
- Plans have no clock times, and parents are assumed to stagger their hours. So two who both work mornings are shown no gap.
- A deadline takes the last level first, and a level's shared days before its reserved ones, whatever is planned. So it can keep the reserved days of a parent who plans none, while the other's later leave goes unpaid.
- Vacation costs no leave on its own dates. But the days that it saves can change what the other parent draws or what a deadline keeps, and so leave later leave unpaid.
- A scheme has only the rules above. It can't say that some fractions aren't paid, that one level must be drawn first, that days together can't be reserved days, that a paid weekend needs leave next to it, or that leave may start before the birth.

## The library
The library is in src/leave/, and uses no files or clock. It isn't a package, so only this project's modules can import it. Build a `Scheme` and a `Plan` yourself, or read them from JSON, and ask for their `Overview`. Its amounts of time are in eighths. If you show a notice's date, pass on what its `is_employer_listed` says. From a module in src/:

```stet
import ./leave/files
import ./leave/overview { Overview }

pub fn uncovered_dates(scheme_json: Str, plan_json: Str) -> List<Text> {
  scheme = files.read_scheme(scheme_json)
  overview = Overview(scheme, files.read_plan(plan_json, scheme))
  overview.gaps.map(gap => "{gap.date}")
}
```

If the plan has a `stretch`, the overview is of the stretched plan, and its `stretched` has that `plan` and what was `added`, including any rounding. With `round_up`, its `partial_count()` is the number of dates that weren't rounded up. You can also ask for just that part:

```stet
import ./leave/plan { Plan, Stretch }
import ./leave/scheme { Scheme }
import ./leave/stretch { Addition, Stretched }

pub fn leave_to_claim(scheme: Scheme, plan: Plan) -> List<Addition> {
  Stretched(scheme, Plan { ..plan, stretch: Stretch { monthly_income: 52_000 } }).added
}
```

## What's proved
The proofs are about the library, from a `Scheme` and a `Plan` to their `Overview`, and about gathering its refusals into rows. The library only fails if an age limit or a notice would fall outside the years 0 to 9999. Leave that stretching adds counts below as leave that's planned as paid. For every scheme and plan that gets an answer:

**Days**
- Used, remaining and expired days are whole eighths, and add up to the scheme's entitlement, for each level's reserved and shared days. What a parent is counted as having used is what they were paid.
- A parent's draw never touches the other's reserved days, and nobody is paid more than their own and the shared days. Their own go first.
- A parent's work and paid leave never exceed one full day.
- The days together are what the two are paid beyond one full day on a date. They stay within the scheme's number and its age limit.
- A parent on vacation is at home, nothing is drawn or refused for them, and all of that date's usual hours count as salaried.
- Outside vacation, all leave that's planned as paid is paid or refused, and nothing else is paid. A refusal's reason is true when that day ends: the parent has no days left at that level, or they're listed second and a limit on days together stops them.
- Every refusal is in a row of unpaid days for its parent and level. Within a row, all of that parent's dates with paid leave at that level are refused, wholly or partly, for its reason.

**Deadlines**
- From a deadline on, no more is paid than it lets the family keep.
- Every deadline is listed, in order, and takes just what the family has left on its date beyond what it may keep. No other days expire.
- The step that lets days expire takes the last level first, and a level's shared days before its reserved ones.

**Care and notices**
- A parent's hours on a date are those of the week whose turn it is, less only what the leave needs, and none on a holiday or vacation.
- A date before preschool is listed as a gap just when the parents' work adds up to more than one day, and the gap is the excess.
- Every day that leave takes a parent from work is within a notice of theirs, which is due at least one notice period before that day, going by the period that was found for their employer. That includes a holiday on which they'd usually work.
- A notice begins and ends on such a day, never on vacation. It's due exactly one notice period before it begins, and the earliest due is listed first.
- A notice is marked as listed just when its employer is recognized as one in the scheme.

**Salary**
- In the step that works out a month's salary, one more date of leave lowers it by at most twice what the work that it takes earns on average, and an öre of rounding. Rule 12 in [NOTES.md](NOTES.md) defines that average.

**Stretching**
- Stretching only turns a date's unpaid leave into paid leave at the same level. The plan's dates stay the same, and so do each parent's worked and salaried hours on every date.
- The gaps and notices are those of the plan as it was written.
- Each of the plan's dates that a parent gains leave on is listed, and each listed amount and level is what was added.
- Rounding only adds leave, and only on dates that stretching had already chosen for that parent. A date that it changes gets all of its unpaid leave.
- Without `round_up`, nothing is rounded.

## What's checked on every call
Stretching checks its own answer, after any rounding, and panics rather than break one of these rules:
- All that was added is paid.
- Neither parent is paid less leave on any date than in the plan as written.
- On the plan's last day, each level has its `keep`, or else no fewer days than it would have had without stretching. Those days may all be reserved for one parent, and a later deadline can still take them.

If you build a `Scheme` or a `Plan` in code, its ranges, the order of its periods, its levels and the limits on `stretch` are checked at run time, and a wrong one panics. The JSON readers refuse those with a message.

## What's only tested
No proof covers the following.

**Days and deadlines**
- Each row of unpaid days has the right count of days, the rows are in order, and none ends early.
- Each deadline that's listed is split among the levels, the shared days and the two parents' reserved days in the right order.

**Care and notices**
- An employer's name is recognized whatever its capitals, spaces and punctuation, and the report warns of one that isn't listed.
- Gaps are in order, each period that takes working time has a notice of its own, and no gap or notice is listed twice.

**Income**
- Each month has the right salary, benefit and count of days drawn. That includes turning salaried hours into a salary, so that neither vacation nor stretching lowers it.
- The salary in the overview is the one for which the limit on a day's cost is proved.

**Stretching**
- Stretching chooses its leave and stops as described above, including `from` and `monthly_income`. Its list is in order, with nothing twice.
- A date is rounded up whenever it can be, and is counted when it can't. Rounding takes no paid leave or kept days that stretching had made room for.
- Stretching's answer always passes its own check.

**The whole program**
- The command reads the files and writes the report as described above.
- Nothing panics. Sums and indexes that aren't proved safe are checked at run time.

Random families are compared with a plain model, day by day, deadline by deadline and notice by notice. They're also written to files and read back, and every cell of their reports is compared with the model. Stretching is compared with a model that lays the whole plan out afresh for each eighth, and for each date that it rounds. Other tests use worked examples, damaged files, a plan that spans 9,999 years and a stretch of 5,000 dates.
