lane,households,kg,x,y
Somwar Peth 1,20,35,600,40
Nageshwar Lane,25,40,540,80
