stretch,from,to,meters
telliskivi-1,depot,market,150
kopli-1,market,station,200
kopli-2,market,tram-stop,250
vabriku-1,station,school,180
vabriku-2,school,park,220
malmi-1,tram-stop,park,160
valgevase-1,school,bakery,240
soo-1,bakery,museum,300
volta-1,park,museum,420
kalaranna-1,museum,harbor,350
