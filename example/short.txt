2083-04-01 worth work 1
2083-04-01 fee 500
2083-04-01 product firewood limit 0
2083-04-01 join Magar Thapa Pariyar

2083-05-02 call work all: Planting the landslide
  present Thapa
  stand-in Thapa/Sita for Pariyar
