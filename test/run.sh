#!/bin/sh
# Runs the built program, $PROGRAM, on a family far larger than any real one, with every figure
# as large as it can be. Each member gives to the next, so gifts are passed on all the way round.
set -eu

# Its argument is what each member uses in a day.
family() { awk -v members=100 -v gifts=10000 -v usage="$1" 'BEGIN {
  plan = "{\"mb\": 1000000000, \"fee\": 30, \"excess_per_gb\": 1}"
  printf "{\"account\": {\"days\": 31, \"today\": 1, \"members\": {"
  for (i = 0; i < members; i++)
    printf "%s\"m%d\": {\"plan\": %s, \"usage\": [%s]}", i ? "," : "", i, plan, usage
  printf "}, \"gifts\": ["
  for (i = 0; i < gifts; i++)
    printf "%s{\"day\": 1, \"from\": \"m%d\", \"to\": \"m%d\", \"mb\": 1000}",
      i ? "," : "", i % members, (i + 1) % members
  printf "]}, \"change\": {\"member\": \"m0\", \"day\": 1, "
  printf "\"plan\": {\"mb\": 0, \"fee\": 0, \"excess_per_gb\": 1}}}"
}'; }

family 1000000000 > family.json
"$PROGRAM" family.json --ledger > report

expect_line() {
  tr -s ' ' < report | grep -qxF -- " $1" || { echo "the report lacks the line: $1"; exit 1; }
}

# m0 has no allowance left, so the first gift is billed, and then comes back to back the others.
expect_line "m0 to m1, day 1 1,000 MB 0 MB 1,000 MB 0 MB"
expect_line "m0 0 MB 1,000,000,000 MB 1000000.00"
expect_line "m99 0 MB 0 MB 0.00"

# Each member is expected to need 30 more days of data, at 1,000,000.00 a day.
expect_line "No switch 3000003000.00"
expect_line "Switch on day 1, as asked 3001002970.00"

# If nobody uses any data, the first gift is withdrawn from all 10,000 in turn, and none is billed.
family 0 | "$PROGRAM" > report
expect_line "m0 0 MB 0 MB 0.00"
withdrawn=$(tr -s ' ' < report | grep -c ', day 1 1,000 MB 0 MB 0 MB 1,000 MB$')
[ "$withdrawn" = 10000 ] || { echo "$withdrawn gifts were withdrawn"; exit 1; }

# Twelve months ahead, with the same 10,000 gifts in each. With the switch, m0 has nothing for the
# first of them, and then passes on what comes round.
gifts=$(sed 's/.*"gifts": \(\[[^]]*\]\).*/\1/' family.json)
with_ahead() {
  sed 's/}$//'
  echo ", \"ahead\": {\"months\": [31, 31, 31, 31, 31, 31, 31, 31, 31, 31, 31, 31], \"gifts\": $gifts}}"
}

with_ahead < family.json | "$PROGRAM" > report
expect_line "Month 12 3000003000.00 3001002970.00 3000003000.00"
expect_line "Total 39000039000.00 39013038610.00 39000039000.00"
expect_line "m0 month 1, day 2 month 1, day 1 month 1, day 2"
expect_line "m0 to m1, day 1 As asked: day 1 12 1,000 MB 0 MB"
expect_line "Over this month and 12 months ahead, m0 should not switch, for a total of 39000039000.00."

# If gifts roll over and nobody uses any data, m0's 1,000 MB comes back through all 10,000 of them.
with_option() { sed 's/"today": 1,/& "gifts_roll_over": true,/'; }
family 0 | with_option | with_ahead | "$PROGRAM" > report
expect_line "m0 1,000,000,000 MB rolls over 0 MB rolls over"

# If m0 is given everyone's whole plan, it all rolls over, and lasts m0 through month 1.
family 0 | with_option | awk '{
  for (i = 1; i < 100; i++)
    gifts = gifts sprintf("%s{\"day\": 1, \"from\": \"m%d\", \"to\": \"m0\", \"mb\": 1000000000}",
      i > 1 ? "," : "", i)
  sub(/"gifts": \[[^]]*\]/, "\"gifts\": [" gifts "]")
  sub(/"usage": \[0\]/, "&, \"expected_daily_mb\": 1000000000")
  print
}' | with_ahead | "$PROGRAM" > report
expect_line "m0 70,000,000,000 MB rolls over 69,000,000,000 MB rolls over"
expect_line "m0 month 2, day 3 month 2, day 1 month 2, day 3"

# m0 has a spare lot for each day, and makes all 10,000 gifts, which the others use on day 1.
# The switch leaves only the lots to back them, and those hold 3,000,000 MB.
family 1000000000 | awk '{
  for (day = 1; day <= 30; day++)
    lots = lots sprintf("%s{\"mb\": 100000, \"expires\": %d}", day > 1 ? "," : "", day)
  sub(/"usage": \[1000000000\]/, "\"usage\": [0], \"rollover\": [" lots "]")
  gsub(/"to": "m0"/, "\"to\": \"m1\"")
  gsub(/"from": "m[0-9]*"/, "\"from\": \"m0\"")
  print
}' > spare.json
"$PROGRAM" spare.json --ledger > report
expect_line "m0 0 MB 7,000,000 MB 7000.00"
expect_line "m0 1 gift to m1 1,000 MB rollover through day 30"

code=0
echo '{}' | "$PROGRAM" 2> error || code=$?
[ "$code" = 1 ] || { echo "bad input exited with $code"; exit 1; }

if [ -w /dev/full ]; then
  code=0
  "$PROGRAM" family.json > /dev/full 2> error || code=$?
  [ "$code" = 3 ] || { echo "output that couldn't be written exited with $code"; exit 1; }
fi
