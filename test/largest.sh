#!/bin/sh
# Runs a plan that fills nearly the whole calendar, with a period of leave in every year.
set -eu

examples=$(dirname "$0")/../examples

parent() {
  printf '{"name":"%s","employer":"E","monthly_salary":1000000000000,' "$1"
  printf '"work":[{"mon-sun":1}],"leave":['
  seq -w 1 9999 | sed 's/.*/{"from":"&-06-01","to":"&-12-31","weeks":[{"mon-sun":{"paid":1}}]}/' \
    | paste -s -d , -
  printf ']}'
}

{
  printf '{"born":"0001-06-01","preschool":"9999-12-31","parents":['
  parent A
  printf ,
  parent B
  printf ']}'
} > plan.json

"$PROGRAM" "$examples/scheme.json" plan.json > out
grep -q '^Taken together: 60 of 60$' out
grep -Eq '^flat +either +90 +0 +0 +0 +90$' out
test "$(grep -c ' 2 months ' out)" = 19998
tail -n 1 out | grep -q '^9999-12 '
