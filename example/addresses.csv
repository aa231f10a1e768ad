name,junction
Kopli 25,tram-stop
Vabriku 18,school
Soo 34,bakery
Kalaranna 8,harbor
Kalaranna 21,harbor
