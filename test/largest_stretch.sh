#!/bin/sh
# Stretches plans in which both parents are home unpaid on every date.
set -eu

examples=$(dirname "$0")/../examples

parent() {
  printf '{"name":"%s","employer":"E","monthly_salary":40000,"work":[{"mon-fri":1}],' "$1"
  printf '"leave":[{"from":"2027-06-07","to":"%s","weeks":[{"mon-sun":{"unpaid":1}}]}]}' "$2"
}

plan_until() {
  printf '{"born":"2027-06-07","preschool":"%s","stretch":{},' "$1"
  printf '"parents":[%s,%s]}' "$(parent A "$1")" "$(parent B "$1")"
}

# Two years with 480 days have to be answered within a couple of seconds.
sed 's/"shared_days": 210/"shared_days": 300/' "$examples/scheme.json" > scheme.json
plan_until 2029-06-06 > plan.json
timeout 2 "$PROGRAM" scheme.json plan.json > out
grep -Eq '^income +either +300 .* 0 +0$' out

# The days are gone, so no date can be rounded up.
sed 's/"stretch":{/&"round_up":true/' plan.json > rounded.json
timeout 2 "$PROGRAM" scheme.json rounded.json > rounded
grep -q '^Not rounded up: 70 dates, ' rounded
grep -v '^Not rounded up: ' rounded | diff out -

# The most work that the limit allows: all 80,000 eighths of 5,000 dates are added.
cat > scheme.json <<'END'
{
  "levels": [{"name": "income", "reserved_days_each": 0, "shared_days": 10000000,
    "pay": {"daily_minimum": 1000000000000}}],
  "together": {"days": 5000, "before_age_months": 200},
  "deadlines": [{"age_months": 48, "keep_days": 10000}],
  "notice": {"usual": {"months": 2}}
}
END
plan_until 2041-02-12 > plan.json
"$PROGRAM" scheme.json plan.json > out
grep -q '^Taken together: 5000 of 5000$' out
grep -Eq '^2041-02 +B +income +12 +1-12$' out

# Each whole month stops at 40 1/8 days, and is rounded up to 41.
sed 's/"daily_minimum": 1000000000000/"daily_minimum": 800/' scheme.json > modest.json
sed 's/"stretch":{/&"monthly_income":32100,"round_up":true/' plan.json > rounded.json
"$PROGRAM" modest.json rounded.json > out
test "$(grep -Ec '^[0-9-]+ +A +income +21 +1-21$' out)" = 163

# A is paid half of every date, and there are no days together. So B's other halves all stay.
sed 's/"days": 5000/"days": 0/' modest.json > apart.json
sed 's/"stretch":{/&"round_up":true/; s/"unpaid":1/"paid":0.5/' plan.json > rounded.json
"$PROGRAM" apart.json rounded.json > out
grep -q '^Not rounded up: 5000 dates, ' out
