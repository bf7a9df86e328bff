At the end of 2083-09-05, Magar: owes 4 days

History, in days
date        due  settled  shared  owed  entry
2083-04-10  0.5                   0.5   meeting (missed): General assembly
2083-05-02  2                     2.5   work (missed): Planting the landslide
2083-06-05  1                     3.5   patrol (missed): North ridge
2083-07-08  1                     4.5   work (missed): Thinning
2083-08-01                -1.5    3     divided with Magar-Kanchha: The youngest son has his own hearth
2083-08-15  1                     4     work (missed): Clearing the fire line

May collect
firewood     SUSPENDED            to regain it, do 3 days of extra work, or pay Rs 1500
fodder       SUSPENDED            to regain it, do 2 days of extra work, or pay Rs 1000
leaf-litter  closed
timber       12 cft left, shared  20 cft a year from 04-01

Collected
2083-05-20  timber    8 cft    allowed: Roof beams
2083-09-02  firewood  2 bhari  suspended
