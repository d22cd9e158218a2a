# Reviews

## 2027-01-08, at 88d42f0 (after `round_up`)

**No bug found.**

### What was tried
- 6,000 random families went through the built program, and each whole report matched a separate model written for this review. They had one to three levels, tied deadlines and rates, rotas, vacation, births at a month's end, and every field of `stretch`. Rounding filled 134 dates and left 1,181 as they were. The 22 given cases match too.
- About 120 odd or damaged inputs: fractions and amounts at their edges, repeated keys, wrong values of `round_up`, control characters in names, huge notices and ages, and files cut short, doubled or swapped. Each got a report or a message, and none panicked. A link and a pipe are read like a file.
- Plans in the years 0 and 9999. A stretch of 5,000 one-day periods for each parent, with 5 levels and 12 deadlines, takes 2 s with or without rounding, and 5,001 dates are refused.
- README.md's two library samples run. A caller who asks for `round_up` is told of 190 1/2 days for the example family, and stretching that answer again adds nothing.

### For the owner to decide
Each of these follows README.md or NOTES.md, and could still hurt a parent. The worst is first.

1. **One day of leave can take a whole month's salary.** A parent earns 40000 on five weeks of `{"mon-sun": 1}` and five of `{}`, with `first_work_week` 2027-06-28. One day of leave on 2027-08-01, that month's only working day, shows a salary of 0.00 for August. The same day taken on 2027-07-30 costs 1290.32. Should a month with little working time go by the whole turn, as one with none does?
2. **`keep` can be met by days that the parent at home can't draw.** In examples/stretch.json, use `"stretch": {"keep": {"income": 30}}`, give Elin `{"mon-fri": {"unpaid": 1}}` from 2027-06-07 to 2028-10-15, and leave Jonas only his first period. Stretching spends all of Elin's and all the shared income days. The 75 that are left are reserved for Jonas. Should a parent be able to keep days for themselves?
3. **`keep` can save days that then expire.** With `"stretch": {"keep": {"income": 120}}`, the example family goes without pay to end with 120 days, and 24 of them expire at age four unless they're drawn by then. Only the table of expiring days shows it. Should the report say that a `keep` is more than a later deadline allows?
4. **Rounding can leave fractions without saying why** (the open question in NOTES.md). Give the example `"keep": {"income": 205}` and `"round_up": true`. It rounds 4 of its 14 odd dates, and ten stay, such as "20 (3/8)" in 2027-10. The ticket rounds every date, but that would cost kept days.
5. **Rounding also protects kept days that only stretching made room for.** If a deadline would have left no flat days, and stretching before it leaves 1 1/4, then with `"keep": {"flat": 1}` a later flat "12 (1/8)" isn't rounded. Rule 12 alone would allow it. This seems the safer reading.
6. **A date that's tried too early stays unpaid.** In a plan like the last, where July has no other income, its flat date is tried before June's additions have made room for it. July ends at 0.00 though 1/4 of a day could be spared. That's the ticket's fixed rule, and the month is listed as short.

Two limits that the owner has settled still behave as README.md says. Two parents who both work half days are shown no gap. A deadline keeps 90 reserved days for a parent who plans none, while 17 of the other's go unpaid.

## 2027-01-08, at 559cff6 (a second look at the same code)

**No bug found.**

### What was tried
The review above compared reports with a model, which can share a rule's mistakes. This one changed one thing in a plan at a time, and compared the built program's reports with each other.

- 3,000 random families were each moved 28 years on, split into shuffled one-day periods, given more vacation, and listed with the other parent first. Days and money added up across the tables, and vacation never lowered a salary. In 15 families it left more of that parent's own leave unpaid, as in cases 1 and 2 below.
- Each family was also stretched to three incomes and to none. Writing the printed dates back into the plan as paid leave always gave the same tables. Stretching lowered no month, and asking for more never lowered the lowest. In 18 families, stretching the answer again added more, since a date is only tried once, as in case 6 above.
- About 100 files as people might save or type them: a byte-order mark, Windows line ends, UTF-16, Windows-1252, decomposed accents, decimal commas, other ways to write dates and weekdays, and names in other scripts. Each was read as written or refused with a message, though see case 5. A full or closed output exits with 3.
- A library caller with what JSON can't say: a period whose weeks are counted from another date, and holidays for one parent alone. Stretching kept its gaps and notices.
- A stretch of 12 years takes 0.4 s, and one of 5,000 dates with 20 levels and 164 deadlines takes 3.5 s. Seasonal work with leave until 9999-12-31 takes 2.7 s, and 50,000 employers take 0.3 s.

### For the owner to decide
Each of these follows README.md or NOTES.md, and could still hurt a parent. The worst is first. They use examples/scheme.json, and cases 1 to 4 add to examples/plan.json, with paid leave on `mon-fri`.

1. **My vacation can leave my later leave unpaid, by way of the other parent.** Give Elin flat days and Jonas income days from 2029-07-02 to 2029-07-27, and Elin income days from 2029-08-06 to 2029-11-09. All of hers are paid, and his 20 are refused. Now make that July her vacation. It saves 20 flat days, but Jonas is paid from the shared income days, and 15 1/2 of her autumn days are refused, or 16213.15. Rule 10 says that vacation never costs a day of leave. Does that mean only on the vacation's own dates? If so, the rule could say it.
2. **It can do so by way of a deadline too.** Give Elin flat days from 2031-07-07 to 2031-08-01, and all 20 are paid. Add the vacation `"2027-08-02..2027-08-27"`, and 18 1/2 of them are refused, since the deadline at age four keeps the 20 saved income days instead. She could draw those, and be paid more. But the reason shown is "their own and the shared days are gone", while 94 1/2 shared income days remain. Should a refusal say when another level still has days?
3. **The parent who's listed first is paid first, even at a far lower rate.** In case 1 without the vacation, Elin is paid 3600.00 for July, and Jonas is refused 17603.60. The month's total is 10777.27. NOTES.md gives the rule, but the report doesn't say that the order of the parents decided it.
4. **A row of unpaid days doesn't say which dates they are.** Give both parents 2028-12-27 and 2029-07-02, and Jonas alone 2029-03-05 to 2029-03-30. His one row runs from 2028-12-27 to 2029-07-02, with 2 days, though the 20 days between are paid. With a third refused date, he couldn't find it in that table. Should a row end where paid leave comes between?
5. **A point between thousands makes an amount a thousand times too small.** `"monthly_salary": 41.000` is read as 41 kronor, though `41.555` is refused for its three decimals. In examples/stretch.json, `"monthly_income": 52.000` adds nothing, and ends with "Months under 52.00: none". That's what the number means in JSON, and the report shows it. Should three decimals always be refused?
