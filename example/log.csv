time_s,component,state
5000.000,screen,off
5000.000,radio,idle
5000.000,cpu,idle
5000.000,gps,off
5000.000,compass,off
5001.000,marker,on
5001.800,marker,off
5003.000,marker,on
5004.300,marker,off
5008.000,screen,on
5010.000,cpu,busy
5012.000,radio,active
5014.000,radio,idle
5016.000,cpu,idle
5024.000,gps,on
5024.000,compass,on
5030.000,screen,off
5034.000,radio,active
5037.000,radio,idle
5045.000,cpu,busy
5048.000,gps,off
5048.000,compass,off
5052.000,cpu,idle
5062.000,screen,on
5070.000,radio,active
5071.500,radio,idle
5076.000,cpu,busy
5080.000,screen,off
5084.000,cpu,idle
5100.000,radio,active
5102.000,radio,idle
5104.000,gps,on
5104.000,compass,on
5111.000,gps,off
5111.000,compass,off
5114.000,marker,on
5115.100,marker,off
5117.500,marker,on
5119.000,marker,off
5120.000,screen,off
