component,state,power_mw
radio,on,700
radio,rest,10
gps,l1,153
gps,rest,30
screen,l1,0
screen,rest,30
cpu,l1,177.05
cpu,rest,30
