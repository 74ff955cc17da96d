component,state,power_mw
screen,off,0
screen,on,300
radio,idle,10
radio,active,700
cpu,idle,20
cpu,busy,900
gps,off,0
gps,on,60
compass,off,0
compass,on,15
