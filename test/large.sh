#!/bin/sh
# Runs a dossier that's far larger than a real one: 500 performers, 200 edits, 100,000 airings and
# ten years of fees. Then runs the longest contract that dates allow, with a cycle for each day, and
# many edits whose contracts have no end.
set -eu

awk 'BEGIN {
  print "{\"title\": \"Epic\", \"contracts\": ["
  for (p = 0; p < 500; p++)
    printf "%s{\"performer\": \"p%d\", \"starts\": \"2020-01-01\", \"ends\": \"2031-12-31\", " \
      "\"holding_fee\": 800, \"use_fee\": 3}\n", p ? "," : "", p
  print "], \"history\": ["
  for (e = 0; e < 200; e++) {
    printf "%s{\"date\": \"2020-01-01\", \"type\": \"edit\", \"name\": \"e%d\", \"cast\": [", e ? "," : "", e
    for (i = 0; i < 20; i++) printf "%s\"p%d\"", i ? "," : "", (e * 20 + i) % 500
    print "]}"
  }
  for (p = 0; p < 500; p++) for (c = 1; c <= 41; c++)
    printf ",{\"date\": \"2020-01-01\", \"type\": \"holding_payment\", \"performer\": \"p%d\", " \
      "\"cycle\": %d, \"amount\": 800}\n", p, c
  for (a = 0; a < 100000; a++)
    printf ",{\"date\": \"%d-%02d-%02d\", \"type\": \"airing\", \"edit\": \"e%d\"}\n",
      2020 + int(a / 10000), 1 + int(a / 28) % 12, 1 + a % 28, a % 200
  print "]}"
}' > large.json

# The contracts have 49 cycles, so each performer has 8 fees to come.
"$PROGRAM" large.json --on 2029-12-31 > out
grep -qF 'Keeping them all costs 3,200,000.00,' out
test "$(grep -c ' 32,800.00  *0.00  *12,000.00 ' out)" = 500
"$PROGRAM" large.json --on 2029-12-31 --due > out
test "$(grep -c ' 800.00  e' out)" = 4000

cat > long.json <<'JSON'
{"title": "Forever",
 "contracts": [{"performer": "Ana", "starts": "0000-01-01", "ends": "9999-12-31",
                "holding_fee": 1, "use_fee": 1, "cycle_days": 1}],
 "history": [{"date": "0000-01-01", "type": "edit", "name": "solo", "cast": ["Ana"]}]}
JSON
"$PROGRAM" long.json --on 0000-01-01 > out
grep -qF 'Keeping them all costs 3,652,425.00,' out

# A contract with no end is written as ending in 9999. These 30 have 32,004 cycles each, and the
# report is only a few pages, so it should take no time.
awk 'BEGIN {
  print "{\"title\": \"Evergreen\", \"contracts\": ["
  for (p = 0; p < 30; p++)
    printf "%s{\"performer\": \"p%d\", \"starts\": \"2026-06-01\", \"ends\": \"9999-12-31\", " \
      "\"holding_fee\": 800, \"use_fee\": 3}\n", p ? "," : "", p
  print "], \"history\": ["
  for (e = 0; e < 100; e++) {
    printf "%s{\"date\": \"2026-06-01\", \"type\": \"edit\", \"name\": \"e%d\", \"cast\": [", e ? "," : "", e
    for (i = 0; i < 10; i++) printf "%s\"p%d\"", i ? "," : "", (e * 10 + i) % 30
    print "]}"
  }
  print "]}"
}' > open.json
timeout 5 "$PROGRAM" open.json --on 2026-06-01 > out
test "$(grep -c ' 9999-12-31     256,032,000.00 ' out)" = 100
grep -qF 'Keeping them all costs 768,096,000.00,' out

# Look-alikes are found by a lookup, so 50,000 performers and edits take little time, and the one
# twin is still caught.
crowd() {
  awk -v last="$1" 'BEGIN {
    print "{\"title\": \"Crowd\", \"contracts\": ["
    for (p = 0; p < 50000; p++)
      printf "%s{\"performer\": \"p%d\", \"starts\": \"2026-06-01\", \"ends\": \"2026-12-31\", " \
        "\"holding_fee\": 1, \"use_fee\": 3}\n", p ? "," : "", p
    print "], \"history\": ["
    for (e = 0; e < 50000; e++)
      printf "{\"date\": \"2026-06-01\", \"type\": \"edit\", \"name\": \"e%d\", \"cast\": [\"p%d\"]},\n", e, e
    printf "{\"date\": \"2026-06-01\", \"type\": \"edit\", \"name\": \"%s\", \"cast\": []}]}\n", last
  }' > crowd.json
}
crowd logo
timeout 20 "$PROGRAM" crowd.json --on 2026-06-01 > out
grep -qF 'Keeping them all costs 150,000.00,' out
timeout 20 "$PROGRAM" crowd.json --on 2026-06-01 --due > out
test "$(grep -c ' 1.00  e' out)" = 150000
test "$(grep -c 'Next fees' out)" = 0

# The day before, none of them has started. So each has one next fee, and no edit yet.
timeout 20 "$PROGRAM" crowd.json --on 2026-05-31 --due > out
test "$(grep -c '^  2026-06-01  p.* 1.00  -$' out)" = 50000
crowd 'E7 '
code=0
timeout 20 "$PROGRAM" crowd.json --on 2026-06-01 2> err || code=$?
test "$code" = 1
grep -qF '"history[50000]": "E7 " differs from "e7"' err

# A contract is extended in each of 9,000 years, a day late every time, and at last to the end of
# the calendar. Ana never consents, so her first release stands.
awk 'BEGIN {
  print "{\"title\": \"Renewed\", \"contracts\": [{\"performer\": \"Ana\", \"starts\": \"0001-01-01\","
  print "\"ends\": \"0001-12-31\", \"holding_fee\": 0, \"use_fee\": 1, \"cycle_days\": 1}], \"history\": ["
  for (y = 2; y <= 9001; y++)
    printf "%s{\"date\": \"%04d-01-01\", \"type\": \"extension\", \"performer\": \"Ana\", " \
      "\"ends\": \"%04d-12-31\"}\n", (y > 2 ? "," : ""), y, (y < 9001 ? y : 9999)
  print "]}"
}' > renewed.json
timeout 5 "$PROGRAM" renewed.json --on 9999-12-31 > out
grep -qF 'Ana  released on 0002-01-01; rebinding needs consent by 9999-12-31' out

# A contract with a cycle for each day has new rates in each month of 9,000 years, all agreed on its
# first day. Ana is held for nothing until the last of them, which is for December 9000 and on.
awk 'BEGIN {
  print "{\"title\": \"Repriced\", \"contracts\": [{\"performer\": \"Ana\", \"starts\": \"0001-01-01\","
  print "\"ends\": \"9999-12-31\", \"holding_fee\": 5, \"use_fee\": 1, \"cycle_days\": 1}], \"history\": ["
  for (m = 0; m < 108000; m++)
    printf "{\"date\": \"0001-01-01\", \"type\": \"rates\", \"performer\": \"Ana\", " \
      "\"from\": \"%04d-%02d-01\", \"holding_fee\": %d, \"use_fee\": %d},\n",
      1 + int(m / 12), 1 + m % 12, (m < 107999 ? 0 : 2), m
  print "{\"date\": \"0001-01-01\", \"type\": \"edit\", \"name\": \"solo\", \"cast\": [\"Ana\"]}]}"
}' > repriced.json
timeout 10 "$PROGRAM" repriced.json --on 5000-01-01 > out
grep -qF 'solo  9000-12-01  9999-12-31     729,816.00' out
test "$(grep -c '^  Ana  *[0-9]*-..-01 ' out)" = 108000
timeout 10 "$PROGRAM" repriced.json --on 5000-01-01 --through 9000-12-31 --due > out
test "$(grep -c ' 2.00  solo$' out)" = 31

# 500 performers are each paid for 41 cycles at once, but all toward the first. Transfers then spread
# it over the others.
awk 'BEGIN {
  print "{\"title\": \"Lump sums\", \"contracts\": ["
  for (p = 0; p < 500; p++)
    printf "%s{\"performer\": \"p%d\", \"starts\": \"2020-01-01\", \"ends\": \"2031-12-31\", " \
      "\"holding_fee\": 800, \"use_fee\": 3}\n", p ? "," : "", p
  print "], \"history\": ["
  for (p = 0; p < 500; p++) {
    printf "%s{\"date\": \"2020-01-01\", \"type\": \"holding_payment\", \"performer\": \"p%d\", " \
      "\"cycle\": 1, \"amount\": 32800}\n", p ? "," : "", p
    for (t = 0; t < 200; t++)
      printf ",{\"date\": \"2020-02-01\", \"type\": \"transfer\", \"performer\": \"p%d\", " \
        "\"cycle\": %d, \"amount\": 160}\n", p, 2 + t % 40
  }
  print "]}"
}' > lumps.json
timeout 10 "$PROGRAM" lumps.json --on 2029-12-31 > out
test "$(grep -c ' bound, in cycle 41 ' out)" = 500
test "$(grep -c ' 32,800.00  *0.00 ' out)" = 500

# One performer is paid twice for each of 5,000 cycles, and each extra fee is moved to its own cycle.
awk 'BEGIN {
  print "{\"title\": \"Twice\", \"contracts\": [{\"performer\": \"Ana\", \"starts\": \"2000-01-01\","
  print "\"ends\": \"9999-12-31\", \"holding_fee\": 1, \"use_fee\": 1, \"cycle_days\": 1}], \"history\": ["
  for (c = 1; c <= 5000; c++) {
    printf "{\"date\": \"2000-01-01\", \"type\": \"holding_payment\", \"performer\": \"Ana\", " \
      "\"cycle\": %d, \"amount\": 2},\n", c
    printf "{\"date\": \"2000-01-01\", \"type\": \"transfer\", \"performer\": \"Ana\", " \
      "\"cycle\": %d, \"amount\": 1},\n", 5000 + c
  }
  print "{\"date\": \"2000-01-01\", \"type\": \"edit\", \"name\": \"solo\", \"cast\": [\"Ana\"]}]}"
}' > twice.json
timeout 20 "$PROGRAM" twice.json --on 2020-01-01 > out
grep -qF 'solo  2027-05-19 ' out
grep -q ' 10,000.00  *0.00 ' out
