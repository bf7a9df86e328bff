#!/bin/sh
# Runs each command on half a million collections in one year: 2,000 households take a load a day for
# 250 days. Half of them are one family, by a chain of divisions, and the allowance's period changes
# every ten collections. So recounting the period, or the family, each time would take far too long.
set -eu

awk 'BEGIN {
  print "2083-01-01 product दाउरा limit none\n2083-01-01 join घर0"
  for (h = 1; h < 2000; h++) print "2083-01-01 " (h < 1000 ? "divide घर" (h - 1) : "join") " घर" h
  for (day = 0; day < 250; day++) {
    date = sprintf("2083-%02d-%02d", int(day / 30) + 1, day % 30 + 1)
    for (h = 0; h < 2000; h++) {
      if (h % 20 == 0) print date " allowance दाउरा 25 भारी month"
      if (h % 20 == 10) print date " allowance दाउरा 200 भारी year 01-01"
      print date " collect घर" h " दाउरा 1"
    }
  }
}' > book.txt

"$PROGRAM" collections book.txt 2083-01-01 2083-12-30 > out
grep -q '^दाउरा  500000 भारी$' out

# On its own, a household is over on 5 days of each of 8 months, or on the year's last 50.
test "$(grep -c ' घर1000 .* over by 1 भारी$' out)" = 40
test "$(grep -c ' घर1999 .* over by 1 भारी$' out)" = 50

# The family shares for all of the first month, or all of the year.
test "$(grep -c ' घर980 .* over by 1 भारी$' out)" = 65
test "$(grep -c ' घर999 .* over by 1 भारी$' out)" = 250

"$PROGRAM" standing book.txt 2083-01-30 > out
test "$(grep -c 'used up$' out)" = 1000
test "$(grep -c ' 170 भारी left$' out)" = 1000

"$PROGRAM" statement book.txt 2083-12-30 घर1999 > out
test "$(grep -c 'allowed$' out)" = 200
