# The book of an imaginary forest user group. Its dates are in Bikram Sambat.

2083-04-01 worth work 1
2083-04-01 worth patrol 1
2083-04-01 worth meeting 0.5
2083-04-01 fee 500
2083-04-01 product firewood limit 1 season 09-01 11-30: Dry wood only
2083-04-01 product fodder limit 2
2083-04-01 product leaf-litter limit none season 11-01 02-32
2083-04-01 product timber limit none
2083-04-01 allowance firewood 4 bhari month
2083-04-01 allowance fodder 1 bhari day
2083-04-01 allowance leaf-litter any doko
2083-04-01 allowance timber 20 cft year 04-01
2083-04-01 join Thapa Gurung Magar Tamang Pariyar

2083-04-10 call meeting all: General assembly
  present Thapa Gurung Tamang Pariyar

2083-05-02 call work all: Planting the landslide
  worth 2
  present Thapa Gurung/Dil Tamang
  stand-in Gurung/Sita for Pariyar

2083-05-20 collect Magar timber 8: Roof beams
2083-06-05 call patrol Magar Tamang: North ridge
2083-06-20 leave Tamang: Working in Pokhara

2083-07-08 call work all: Thinning
  present Thapa Gurung

2083-07-20 hardship Pariyar 2083-07-01 2083-09-30 approved: Childbirth
2083-08-01 divide Magar=2 Magar-Kanchha=1: The youngest son has his own hearth

2083-08-15 call work all: Clearing the fire line
  present Thapa Magar-Kanchha

2083-08-20 extra Thapa 1.5: Nursery
2083-08-22 pay Gurung 500: Receipt 14
2083-08-28 collect Gurung firewood 1
2083-09-01 return Tamang
2083-09-02 collect Thapa firewood 1: Permit 14
2083-09-02 collect Magar firewood 2
2083-09-03 hardship Magar 2083-08-10 2083-08-30 pending: In hospital
2083-09-04 collect Pariyar firewood 5: Naming feast
2083-09-05 collect Thapa fodder 1
