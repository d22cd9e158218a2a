# Notes

## Open questions
None.

## Rules that must always hold
1. Our days are counted in whole eighths, and those used, remaining and expired add up to our entitlement.
2. The other parent never spends my reserved days.
3. My work and my paid leave never come to more than one full day.
4. We're never paid for more days together than the scheme allows, or once our child is too old for that.
5. No day expires before its deadline, or if the deadline lets us keep it. After the deadline, we're never paid for more days than it let us keep.
6. Every day before preschool when nobody is home with our child is shown to us.
7. If I tell my employer by the date shown, I've given the full notice.
8. If the scheme lists employers and doesn't know mine, I'm told so wherever I'm given a date to notify them.
9. Leave that I plan as paid, outside my vacation, is paid, unless I have no days left or a limit on days together stops it, and I'm told which.
10. Within a row of unpaid days, every date that I planned as paid at that level is refused, wholly or partly, for the reason shown.
11. On its own dates, my vacation never costs me a day of leave or any salary.
12. In any one month, a day of leave costs me at most twice what an average working day earns, plus less than an öre of rounding. An average working day earns my monthly salary, divided by the full days of work that my pattern averages in that month's number of dates.
13. Stretching never costs either of us leave that would have been paid without it, or days that we asked to keep.
14. Stretching only turns our unpaid leave into leave that is really paid. Our salaries, gaps in care and notices stay the same.
15. Rounding up changes nothing unless we ask for it, and then it only adds leave on dates that stretching had already chosen for me.

## Other rules
These are the rules that neither SPEC.md nor README.md gives.

### Drawing days
- Leave is a part of a full day, also for a part-timer. Someone who works half days and takes half a day is still at work, with their whole salary, the benefit and no notice.
- Shared days go to whoever takes them first.
- A day is paid in part if only a part is left. A level that runs out never falls back on another.
- If an unpaid day has several reasons, one is given: that no days are left, then that the child is too old for days together, and last that those are used up.
- A parent whose day isn't paid still stays home, so a refusal makes no gap in care.

### Deadlines
- A child reaches an age on the same day of the month, or on the last day of a shorter month. A deadline applies before anything is drawn on that date.
- Of a level's reserved days, a deadline first takes those of whoever has more left. It ignores what is planned, since one parent's plan shouldn't cost the other their reserved days.
- Deadlines at the same age apply in the scheme's order, and each shows what it takes.

### Notices
- A notice's months are counted back to the same day of the month, or to the last day of a shorter month. Its date isn't moved off a weekend.
- Vacation inside a period doesn't split its notice.
- Of the notices that are due on one date, those of the parent who's listed first come first.
- Each parent who has a notice to an unlisted employer is warned once, in the plan's order. The warning gives every listed employer, in the scheme's order, and makes no guess at which was meant.

### Income
- A month's salary shrinks by the share of working time that leave takes. That's measured over the whole month, even if the plan begins or ends in it, with two exceptions:
  - A thin month, whose usual working time is less than half of the pattern's average for that many dates, goes by the whole turn of the pattern that ends on its last day.
  - A month with no working time goes by the whole turn that ends on the day before it begins.

  Leave in such a turn also counts in its own month. A turn that begins before the year 0 is still counted whole, with no leave in that part.
- The daily rate, and each month's benefit and salary, are rounded half up to the öre.

### Stretching
- A plan's dates, for `stretch`'s `from` and its limit of 5,000, run from the birth to the day before preschool, or to the end of the last period if that's later. Both ends count.
- The month of `from` is judged by its whole total, including the dates before `from`.
- Leave that stretching or rounding adds before a deadline can leave room to keep other days, so that planned leave which was refused is paid after all. That counts in its month's total, but isn't listed as added.
- Rounding tries each date once, and judges it against the plan as stretched and rounded so far.

### The files
- An employer is matched by the letters and digits of its name, whatever its capitals, spaces and punctuation. Accents count. A level's name has to match exactly.
- These are refused: periods of one parent that overlap, a weekday that's named twice in a week, two parents, levels or employers with one name, and a salary with no working time.
- Dates are in the years 0 to 9999, a count of days is at most 10 million, and an amount is at most a trillion kronor.
