time_s,component,state
0.0,cpu,rest
0.0,gps,rest
0.0,radio,rest
0.0,screen,rest
1.25,marker,on
3.75,marker,off
13.75,radio,on
18.75,radio,rest
18.75,cpu,l1
21.25,cpu,rest
21.314,radio,on
23.75,gps,l1
26.314,radio,rest
30.0,gps,rest
30.0,cpu,l1
40.0,cpu,rest
42.5,cpu,l1
42.5,gps,l1
43.75,screen,l1
46.25,screen,rest
48.75,screen,l1
51.25,cpu,rest
53.75,gps,rest
53.75,screen,rest
65.0,gps,l1
68.75,gps,rest
142.5,marker,on
146.25,marker,off
150.0,marker,off
