name,cart_kg,x,y,seconds_per_household
asha,150,0,0,60
bala,150,600,0,45
chhaya,120,300,500,60
