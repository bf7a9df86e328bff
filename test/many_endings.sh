#!/bin/sh
# Runs each command on thirty years of endings. One exemption is handed down a chain of 2,000
# households, and ended for every other one. The first household also has an exemption approved and
# ended every day, so each of its endings has thousands to look through.
set -eu

awk 'BEGIN {
  print "2053-01-01 worth work 1\n2053-01-01 product firewood limit 2\n2053-01-01 join घर0"
  print "2053-01-01 hardship घर0 2053-01-01 onward approved"
  for (h = 1; h < 2000; h++) print "2053-01-01 divide घर" (h - 1) " घर" h
  for (h = 0; h < 2000; h += 2) print "2053-01-01 hardship घर" h " ends 2072-12-30"
  for (day = 0; day < 30 * 360; day++) {
    date = sprintf("%d-%02d-%02d", 2053 + int(day / 360), int(day / 30) % 12 + 1, day % 30 + 1)

    # An approval for the day of the divisions would be handed down too.
    if (day > 0) print date " hardship घर0 " date " onward approved\n" date " hardship घर0 ends " date
    if (day % 30 == 0) print date " call work all"
  }

  print "2083-01-01 call work all"
}' > book.txt

"$PROGRAM" check book.txt | grep -q 'in order'

# There was a work day in each month of the last ten years, and one more.
"$PROGRAM" standing book.txt 2083-01-01 > out
test "$(grep -c 'owes 121 days  *SUSPENDED$' out)" = 999
test "$(grep -c '2053-01-01 onward  *exempt$' out)" = 1000

"$PROGRAM" statement book.txt 2083-01-01 घर0 > out
test "$(grep -c '(exempt)' out)" = 360
test "$(grep -c '(missed)' out)" = 1
