# Reviews

## 2027-01-08, at 88d42f0 (after `round_up`)

**No bug found.**

### What was tried
- 6,000 random families went through the built program, and each whole report matched a separate model written for this review. They had one to three levels, tied deadlines and rates, rotas, vacation, births at a month's end, and every field of `stretch`. Rounding filled 134 dates and left 1,181 as they were. The 22 given cases match too.
- About 120 odd or damaged inputs: fractions and amounts at their edges, repeated keys, wrong values of `round_up`, control characters in names, huge notices and ages, and files cut short, doubled or swapped. Each got a report or a message, and none panicked. A link and a pipe are read like a file.
- Plans in the years 0 and 9999. A stretch of 5,000 one-day periods for each parent, with 5 levels and 12 deadlines, takes 2 s with or without rounding, and 5,001 dates are refused.
- README.md's two library samples run. A caller who asks for `round_up` is told of 190 1/2 days for the example family, and stretching that answer again adds nothing.

### For the owner to decide
Each of these follows README.md or NOTES.md, and could still hurt a parent. The worst is first.

1. **One day of leave can take a whole month's salary.** A parent earns 40000 on five weeks of `{"mon-sun": 1}` and five of `{}`, with `first_work_week` 2027-06-28. One day of leave on 2027-08-01, that month's only working day, shows a salary of 0.00 for August. The same day taken on 2027-07-30 costs 1290.32. Should a month with little working time go by the whole turn, as one with none does?
2. **`keep` can be met by days that the parent at home can't draw.** In examples/stretch.json, use `"stretch": {"keep": {"income": 30}}`, give Elin `{"mon-fri": {"unpaid": 1}}` from 2027-06-07 to 2028-10-15, and leave Jonas only his first period. Stretching spends all of Elin's and all the shared income days. The 75 that are left are reserved for Jonas. Should a parent be able to keep days for themselves?
3. **`keep` can save days that then expire.** With `"stretch": {"keep": {"income": 120}}`, the example family goes without pay to end with 120 days, and 24 of them expire at age four unless they're drawn by then. Only the table of expiring days shows it. Should the report say that a `keep` is more than a later deadline allows?
4. **Rounding can leave fractions without saying why** (the open question in NOTES.md). Give the example `"keep": {"income": 205}` and `"round_up": true`. It rounds 4 of its 14 odd dates, and ten stay, such as "20 (3/8)" in 2027-10. The ticket rounds every date, but that would cost kept days.
5. **Rounding also protects kept days that only stretching made room for.** If a deadline would have left no flat days, and stretching before it leaves 1 1/4, then with `"keep": {"flat": 1}` a later flat "12 (1/8)" isn't rounded. Rule 12 alone would allow it. This seems the safer reading.
6. **A date that's tried too early stays unpaid.** In a plan like the last, where July has no other income, its flat date is tried before June's additions have made room for it. July ends at 0.00 though 1/4 of a day could be spared. That's the ticket's fixed rule, and the month is listed as short.

Two limits that the owner has settled still behave as README.md says. Two parents who both work half days are shown no gap. A deadline keeps 90 reserved days for a parent who plans none, while 17 of the other's go unpaid.
