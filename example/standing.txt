Standing at the end of 2083-09-05

The group's rules
firewood     open 09-01 to 11-30  suspended above 1 day owed   4 bhari a month; Dry wood only
fodder       open all year        suspended above 2 days owed  1 bhari a day
leaf-litter  open 11-01 to 02-32  never suspended
timber       open all year        never suspended              20 cft a year from 04-01

Who may collect what
household      balance           firewood      fodder        leaf-litter  timber
Thapa          1.5 days in hand  3 bhari left  used up       closed       20 cft left
Gurung         owes nothing      4 bhari left  1 bhari left  closed       20 cft left
Magar          owes 4 days       SUSPENDED     SUSPENDED     closed       12 cft left, shared
Tamang         owes 1 day        4 bhari left  1 bhari left  closed       20 cft left
Pariyar        owes nothing      used up       1 bhari left  closed       20 cft left
Magar-Kanchha  owes 1.5 days     SUSPENDED     1 bhari left  closed       12 cft left, shared

How to regain a right
Magar          firewood  do 3 days of extra work, or pay Rs 1500
Magar          fodder    do 2 days of extra work, or pay Rs 1000
Magar-Kanchha  firewood  do 0.5 days of extra work, or pay Rs 250

Hardship
Pariyar  2083-07-01 to 2083-09-30  exempt
Magar    2083-08-10 to 2083-08-30  waiting for a decision
