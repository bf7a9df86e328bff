Collections from 2083-08-01 to 2083-09-05

Totals
firewood  9 bhari
fodder    1 bhari

Not allowed
2083-08-28  Gurung   firewood  1 bhari  closed
2083-09-02  Magar    firewood  2 bhari  suspended
2083-09-04  Pariyar  firewood  5 bhari  over by 1 bhari
