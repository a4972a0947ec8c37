lane,households,kg,x,y
Mangalwar Peth 1,30,25,300,460
Mangalwar Peth 2,30,28,360,420
Juna Bazaar,15,45,420,380
Gadital,25,20,480,320
