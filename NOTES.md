# Notes

## Open questions
- **Can the parents stagger their hours?** Plans have no clock times, so we assume that they can. Two half days of work leave no gap in care, and two half days of paid leave aren't taken together. Only what exceeds one full day between them counts as either.
- **Is a weekend that both parents work a gap?** The spec says "uncovered weekdays". We list such a day too, since the child is just as alone.
- **Which days go when a deadline lets only some be kept?** The scheme's last level goes first. Within a level the shared days go first, and then the reserved days of whoever has more left.
- **Does the office need more of Sweden's rules?** A scheme has only what the spec lists. It can't say that some fractions aren't paid, that one level must be drawn first, that days together can't be reserved days, that a paid weekend needs leave next to it, or that leave may start before the birth.

## Rules that must always hold
1. Our days are counted in whole eighths, and those used, remaining and expired add up to our entitlement.
2. The other parent never spends my reserved days.
3. My work and my paid leave never come to more than one full day.
4. We're never paid for more days together than the scheme allows, or once our child is too old for that.
5. After an age deadline, we're never paid for more days than it let us keep.
6. Every day before preschool when nobody is home with our child is shown to us.
7. If I tell my employer by the date shown, I've given the full notice.
