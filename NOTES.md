# Notes

## Open questions
None.

## Rules that must always hold
1. Our days are counted in whole eighths, and those used, remaining and expired add up to our entitlement.
2. The other parent never spends my reserved days.
3. My work and my paid leave never come to more than one full day.
4. We're never paid for more days together than the scheme allows, or once our child is too old for that.
5. After an age deadline, we're never paid for more days than it let us keep.
6. Every day before preschool when nobody is home with our child is shown to us.
7. If I tell my employer by the date shown, I've given the full notice.
8. Leave that I plan as paid, outside my vacation, is paid, unless I have no days left or a limit on days together stops it, and I'm told which.
9. No day expires before its deadline, or if the deadline lets us keep it.
10. On its own dates, my vacation never costs me a day of leave or any salary.
11. If the scheme lists employers and doesn't know mine, I'm told so wherever I'm given a date to notify them.
12. Stretching never costs either of us leave that would have been paid without it, or days that we asked to keep.
13. Stretching only turns our unpaid leave into leave that is really paid. Our salaries, gaps in care and notices stay the same.
14. Rounding up only adds leave on dates that stretching had already chosen for me.
15. Rounding changes nothing unless we ask for it.
16. In any one month, a day of leave costs me at most twice what an average working day earns.
17. Within a row of unpaid days, every date that I planned as paid at that level is refused, wholly or partly, for the reason shown.

## Other rules
- Parents are assumed to stagger their hours. Only what exceeds one full day between them is a gap in care, or is taken together.
- A weekend day that both parents work is a gap.
- Leave is a part of a full day, also for a part-timer. Someone who works half days and takes half a day is still at work, with their whole salary, the benefit and no notice.
- A scheme has no more of Sweden's rules than SPEC.md lists.
- A deadline takes the scheme's last level first. Within a level the shared days go first, and then the reserved days of whoever has more left. That holds whatever is planned, since one parent's plan shouldn't cost the other their reserved days.
- A parent's own reserved days are drawn before the shared ones. Shared days go to whoever takes them first.
- A day that vacation saves is like any other that's left. It can still expire, or go to the other parent if it's shared.
- When both can't be paid on one date, the parent who's listed first is paid first.
- A day is paid in part if only a part is left. A level that runs out never falls back on another.
- If an unpaid day has several reasons, one is given: that no days are left, then that the child is too old for days together, and last that those are used up.
- Leave that stretching adds ends a row of unpaid days, like any that's paid. Vacation has no leave, so it doesn't.
- A parent whose day isn't paid still stays home, so a refusal makes no gap in care.
- A child reaches an age on the same day of the month, or on the last day of a shorter month. A deadline applies before anything is drawn on that date.
- Deadlines at the same age apply in the scheme's order, and each shows what it takes.
- A notice's months are counted back in the same way, and its date isn't moved off a weekend.
- Each period that takes working time has its own notice, counted from its first day away. A holiday inside a period counts as a day away. Vacation doesn't, but it doesn't split a notice either.
- Notices are listed with the earliest due first. On one date, those of the parent who's listed first come first.
- Each parent who has a notice to an unlisted employer is warned once, in the plan's order. The warning gives every listed employer, in the scheme's order, and makes no guess at which was meant.
- An employer is matched by the letters and digits of its name, whatever its capitals, spaces and punctuation. Accents count. A level's name has to match exactly.
- A month's salary shrinks by the share of its working time that leave takes. The plan's first and last months are counted whole.
- A month is thin if its usual working time is less than half of the pattern's average for that many dates. It goes by the whole turn of the pattern that ends on its last day, and a month with no working time goes by the turn that leads up to it. Leave in such a turn also counts in its own month.
- A turn that begins before the year 0 is still counted whole, with no leave in that part.
- In rule 16, an average working day earns the monthly salary divided by the full days of work that the pattern averages in that month's number of dates. Rounding can add less than an öre to the cost.
- The daily rate, and each month's benefit and salary, are rounded half up to the öre.
- A plan's dates, for `stretch`'s `from` and its limit of 5,000, run from the birth to the day before preschool, or to the end of the last period if that's later. Both ends count.
- `keep` is judged on the plan's last day. A deadline after that can still take the kept days, as the report's forecast shows.
- The month of `from` is judged by its whole total, including the dates before `from`.
- Leave that stretching or rounding adds before a deadline can leave room to keep other days, so that planned leave which was refused is paid after all. That counts in its month's total, but isn't listed as added.
- A date whose whole rest can't be spared keeps the fraction that stretching gave it.
- Rounding tries each date once, and judges it against the plan as stretched and rounded so far. So it doesn't take back paid leave or kept days that stretching had made room for.
- These are refused: periods of one parent that overlap, a weekday that's named twice in a week, two parents, levels or employers with one name, and a salary with no working time.
- Dates are in the years 0 to 9999, a count of days is at most 10 million, and an amount is at most a trillion kronor.
- The library isn't a package, so only this project's modules can import it.
