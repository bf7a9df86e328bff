Standing at the end of 2083-09-05

The group's rules
firewood     open 09-01 to 11-30  suspended above 1 day owed   4 bhari a month
fodder       open all year        suspended above 2 days owed  1 bhari a day
leaf-litter  open 11-01 to 02-32  never suspended

Who may collect what
household      balance           firewood   fodder     leaf-litter
Thapa          1.5 days in hand  yes        yes        closed
Gurung         owes nothing      yes        yes        closed
Magar          owes 4 days       SUSPENDED  SUSPENDED  closed
Tamang         owes 1 day        yes        yes        closed
Pariyar        owes nothing      yes        yes        closed
Magar-Kanchha  owes 1.5 days     SUSPENDED  yes        closed

How to regain a right
Magar          firewood  do 3 days of extra work, or pay Rs 1500
Magar          fodder    do 2 days of extra work, or pay Rs 1000
Magar-Kanchha  firewood  do 0.5 days of extra work, or pay Rs 250

Hardship
Pariyar  2083-07-01 to 2083-09-30  exempt
Magar    2083-08-10 to 2083-08-30  waiting for a decision
