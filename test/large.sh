#!/bin/sh
# Runs each command on thirty years of a very large group: 2,000 households, with a patrol and a
# hardship request every day, and a work day, a meeting, a division and an exemption every month.
set -eu

awk 'BEGIN {
  households = 2000
  print "2053-01-01 worth work 1\n2053-01-01 worth patrol 1\n2053-01-01 worth meeting 0.5"
  print "2053-01-01 fee 500\n2053-01-01 product firewood limit 2"
  for (h = 0; h < households; h++) print "2053-01-01 join घर" h
  for (day = 0; day < 30 * 360; day++) {
    date = sprintf("%d-%02d-%02d", 2053 + int(day / 360), int(day / 30) % 12 + 1, day % 30 + 1)
    guard = "घर" (2 + day % (households - 2))
    print date " call patrol " guard "\n  present " guard
    if (day % 15 == 0) {
      # Everyone comes but the first household, and the branches.
      printf "%s call %s all\n  present", date, day % 30 == 0 ? "work" : "meeting"
      for (h = 1; h < households; h++) printf " घर%d", h
      print ""
    }
    if (day % 30 == 1) print date " divide " guard " शाखा" day
    if (day % 30 == 2) print date " hardship " guard " " date " " date " approved"

    # Every request is declined but the first of each year.
    print date " hardship " guard " " date " " date " pending"
    if (day % 360 != 0) print date " hardship " guard " " date " onward declined"
  }
}' > book.txt

"$PROGRAM" check book.txt | grep -q 'in order'

# 360 work days and 360 meetings were missed.
"$PROGRAM" standing book.txt 2083-01-01 > out
grep -q '^घर0  *owes 540 days  *SUSPENDED$' out
grep -q '^घर0  *firewood  *do 538 days of extra work, or pay Rs 269000$' out
grep -q '^घर1  *owes nothing  *yes$' out

# A refusal from a later day onward doesn't answer a request for an earlier one.
test "$(grep -c 'waiting for a decision$' out)" = 30

"$PROGRAM" statement book.txt 2083-01-01 घर0 > out
test "$(grep -c '(missed)' out)" = 720

# A mistake at the foot of one more roll, with a line for each household, has its own line.
awk 'BEGIN {
  print "2083-01-01 call work all"
  for (h = 0; h <= 2000; h++) print "  present घर" h
}' >> book.txt
code=0
"$PROGRAM" check book.txt 2> err || code=$?
test "$code" = 1
grep -qF "line $(grep -c '' book.txt): no household named घर2000 has joined" err
