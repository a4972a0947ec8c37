lane,households,kg,x,y
Kasba Peth 1,30,24,0,40
Kasba Peth 2,25,20,60,40
Kumbhar Wada,35,30,120,80
Tambat Ali,20,15,180,80
Shimpi Ali,30,22,240,120
Bhoi Ali,25,20,300,120
Pawale Chowk,30,26,360,100
Phadke Haud,25,18,420,60
