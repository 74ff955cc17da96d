time_s,power_mw
0.000000,108.28
0.250050,101.96
0.500100,106.92
0.750150,103.55
1.000200,97.80
1.250250,104.00
1.500300,117.18
1.750350,115.95
2.000400,100.17
2.250450,124.99
2.500500,77.73
2.750550,81.13
3.000600,119.69
3.250650,107.63
3.500700,101.19
3.750750,6152.83
4.000800,6106.98
4.250850,6134.89
4.500900,6125.04
4.750950,6118.94
5.001000,6127.47
5.251050,6120.70
5.501100,6141.12
5.751150,6109.68
6.001200,6136.60
6.251250,133.07
6.501300,116.26
6.751350,126.13
7.001400,119.11
7.251450,114.00
7.501500,118.48
7.751550,133.55
8.001600,120.29
8.251650,138.43
8.501700,131.64
8.751750,122.82
9.001800,137.76
9.251850,114.34
9.501900,122.46
9.751950,117.28
10.002000,126.86
10.252050,109.41
10.502100,132.51
10.752150,132.91
11.002200,128.41
11.252250,120.09
11.502300,118.85
11.752350,126.63
12.002400,118.95
12.252450,120.73
12.502500,133.21
12.752550,117.17
13.002600,143.37
13.252650,123.32
13.502700,132.85
13.752750,128.95
14.002800,131.62
14.252850,114.39
14.502900,124.34
14.752950,130.82
15.003000,131.61
15.253050,119.16
15.503100,109.87
15.753150,141.36
16.003200,123.07
16.253250,808.96
16.503300,831.67
16.753350,806.06
17.003400,809.64
17.253450,796.91
17.503500,824.72
17.753550,820.98
18.003600,807.96
18.253650,824.93
18.503700,806.90
18.753750,808.73
19.003800,806.39
19.253850,821.51
19.503900,844.16
19.753950,819.06
20.004000,819.79
20.254050,837.08
20.504100,826.32
20.754150,799.57
21.004200,817.28
21.254250,670.72
21.504300,686.93
21.754350,682.99
22.004400,676.16
22.254450,679.73
22.504500,682.19
22.754550,676.16
23.004600,687.08
23.254650,653.27
23.504700,668.76
23.754750,487.58
24.004800,796.20
24.254850,789.78
24.504900,783.23
24.754950,789.96
25.005000,807.25
25.255050,800.45
25.505100,792.01
25.755150,793.82
26.005200,779.66
26.255250,919.32
26.505300,921.38
26.755350,924.42
27.005400,912.86
27.255450,931.86
27.505500,916.04
27.755550,917.94
28.005600,909.37
28.255650,906.41
28.505700,924.87
28.755750,916.53
29.005800,630.67
29.255850,633.66
29.505900,628.67
29.755950,616.12
30.006000,628.61
30.256050,621.66
30.506100,638.76
30.756150,622.62
31.006200,621.97
31.256250,626.19
31.506300,608.09
31.756350,614.23
32.006400,627.22
32.256450,604.35
32.506500,642.33
32.756550,649.95
33.006600,644.68
33.256650,633.73
33.506700,648.98
33.756750,641.56
34.006800,650.98
34.256850,658.62
34.506900,637.78
34.756950,654.67
35.007000,635.63
35.257050,647.81
35.507100,619.38
35.757150,640.08
36.007200,632.03
36.257250,672.34
36.507300,669.50
36.757350,647.83
37.007400,648.33
37.257450,651.63
37.507500,660.35
37.757550,248.30
38.007600,245.43
38.257650,244.73
38.507700,243.87
38.757750,253.83
39.007800,253.72
39.257850,243.07
39.507900,247.32
39.757950,241.37
40.008000,250.43
40.258050,251.56
40.508100,240.83
40.758150,247.81
41.008200,263.70
41.258250,263.96
41.508300,251.62
41.758350,250.83
42.008400,252.15
42.258450,246.61
42.508500,102.15
42.758550,104.22
43.008600,94.06
43.258650,97.24
43.508700,97.19
43.758750,85.54
44.008800,104.76
44.258850,96.84
44.508900,105.14
44.758950,88.20
45.009000,380.82
45.259050,388.05
45.509100,382.03
45.759150,365.27
46.009200,363.37
46.259250,569.13
46.509300,557.12
46.759350,554.98
47.009400,556.77
47.259450,552.92
47.509500,583.94
47.759550,574.94
48.009600,581.69
48.259650,559.23
48.509700,571.46
48.759750,364.35
49.009800,374.20
49.259850,378.62
49.509900,361.86
49.759950,363.00
50.010000,371.19
50.260050,374.41
50.510100,377.35
50.760150,374.94
51.010200,367.32
51.260250,579.29
51.510300,562.98
51.760350,561.25
52.010400,552.23
52.260450,570.28
52.510500,574.34
52.760550,575.20
53.010600,573.26
53.260650,628.00
53.510700,619.37
53.760750,475.84
54.010800,470.17
54.260850,401.68
54.510900,424.75
54.760950,422.02
55.011000,405.33
55.261050,418.20
55.511100,429.91
55.761150,422.55
56.011200,423.37
56.261250,117.20
56.511300,106.78
56.761350,95.83
57.011400,89.87
57.261450,94.65
57.511500,87.88
57.761550,94.25
58.011600,85.42
58.261650,95.25
58.511700,112.81
58.761750,121.34
59.011800,100.31
59.261850,106.78
59.511900,104.45
59.761950,99.16
60.012000,114.23
60.262050,124.13
60.512100,98.78
60.762150,93.65
61.012200,94.10
61.262250,106.70
61.512300,92.51
61.762350,123.34
62.012400,103.45
62.262450,112.54
62.512500,107.53
62.762550,119.12
63.012600,91.28
63.262650,113.71
63.512700,87.85
63.762750,82.47
64.012800,93.87
64.262850,100.35
64.512900,114.62
64.762950,113.00
65.013000,93.92
65.263050,107.90
65.513100,102.17
65.763150,114.51
66.013200,96.51
66.263250,95.66
66.513300,81.49
66.763350,104.55
67.013400,96.63
67.263450,98.26
67.513500,209.30
67.763550,232.31
68.013600,233.37
68.263650,236.78
68.513700,232.40
68.763750,239.08
69.013800,231.43
69.263850,209.87
69.513900,224.28
69.763950,228.51
70.014000,228.46
70.264050,210.95
70.514100,222.93
70.764150,216.75
71.014200,230.65
71.264250,103.95
71.514300,94.12
71.764350,112.89
72.014400,101.68
72.264450,104.55
72.514500,118.67
72.764550,100.72
73.014600,100.59
73.264650,91.43
73.514700,111.46
73.764750,97.35
74.014800,106.34
74.264850,99.37
74.514900,95.04
74.764950,98.09
75.015000,116.88
75.265050,79.99
75.515100,102.38
75.765150,111.40
76.015200,104.45
76.265250,109.66
76.515300,91.67
76.765350,111.00
77.015400,97.54
77.265450,103.07
77.515500,101.80
77.765550,104.91
78.015600,84.77
78.265650,92.88
78.515700,88.27
78.765750,79.89
79.015800,105.53
79.265850,106.93
79.515900,109.20
79.765950,102.72
80.016000,97.95
80.266050,116.17
80.516100,95.31
80.766150,115.26
81.016200,106.67
81.266250,103.61
81.516300,89.39
81.766350,96.18
82.016400,109.52
82.266450,102.07
82.516500,89.18
82.766550,106.30
83.016600,98.75
83.266650,102.37
83.516700,79.48
83.766750,114.91
84.016800,96.89
84.266850,100.80
84.516900,75.52
84.766950,77.80
85.017000,101.44
85.267050,110.28
85.517100,102.44
85.767150,90.80
86.017200,82.71
86.267250,95.87
86.517300,99.31
86.767350,101.82
87.017400,119.07
87.267450,82.83
87.517500,98.94
87.767550,110.78
88.017600,110.22
88.267650,106.20
88.517700,109.01
88.767750,104.51
89.017800,109.93
89.267850,121.08
89.517900,84.65
89.767950,93.26
90.018000,98.66
90.268050,107.18
90.518100,97.40
90.768150,86.85
91.018200,103.48
91.268250,99.32
91.518300,96.34
91.768350,79.05
92.018400,105.89
92.268450,96.09
92.518500,119.96
92.768550,99.28
93.018600,91.32
93.268650,101.08
93.518700,87.34
93.768750,116.99
94.018800,105.66
94.268850,102.66
94.518900,106.70
94.768950,108.84
95.019000,104.95
95.269050,97.42
95.519100,101.54
95.769150,105.67
96.019200,107.20
96.269250,87.26
96.519300,117.03
96.769350,110.59
97.019400,107.34
97.269450,92.16
97.519500,87.09
97.769550,83.91
98.019600,106.64
98.269650,87.63
98.519700,100.16
98.769750,80.20
99.019800,97.16
99.269850,110.03
99.519900,98.29
99.769950,96.01
100.020000,100.23
100.270050,102.94
100.520100,119.25
100.770150,115.47
101.020200,98.93
101.270250,100.70
101.520300,85.67
101.770350,93.76
102.020400,113.43
102.270450,91.55
102.520500,89.76
102.770550,104.91
103.020600,95.73
103.270650,94.35
103.520700,83.02
103.770750,97.80
104.020800,99.01
104.270850,103.03
104.520900,97.67
104.770950,106.93
105.021000,118.04
105.271050,95.74
105.521100,98.94
105.771150,104.89
106.021200,95.94
106.271250,102.51
106.521300,98.04
106.771350,95.13
107.021400,103.79
107.271450,96.53
107.521500,87.40
107.771550,100.23
108.021600,102.27
108.271650,102.69
108.521700,104.90
108.771750,105.45
109.021800,97.89
109.271850,91.15
109.521900,119.30
109.771950,110.65
110.022000,93.33
110.272050,107.17
110.522100,89.53
110.772150,110.19
111.022200,91.83
111.272250,98.14
111.522300,97.40
111.772350,103.95
112.022400,83.84
112.272450,98.43
112.522500,92.74
112.772550,110.32
113.022600,95.61
113.272650,106.62
113.522700,94.41
113.772750,85.96
114.022800,86.31
114.272850,75.25
114.522900,85.22
114.772950,106.91
115.023000,99.94
115.273050,111.57
115.523100,93.86
115.773150,107.56
116.023200,89.14
116.273250,106.73
116.523300,105.84
116.773350,95.27
117.023400,83.14
117.273450,89.21
117.523500,103.46
117.773550,103.41
118.023600,117.04
118.273650,90.04
118.523700,125.07
118.773750,82.95
119.023800,97.31
119.273850,87.63
119.523900,88.93
119.773950,91.24
120.024000,112.59
120.274050,99.56
120.524100,93.21
120.774150,106.77
121.024200,100.70
121.274250,96.07
121.524300,118.93
121.774350,108.47
122.024400,89.15
122.274450,108.64
122.524500,112.02
122.774550,105.92
123.024600,94.80
123.274650,101.26
123.524700,86.01
123.774750,90.51
124.024800,98.04
124.274850,112.75
124.524900,93.94
124.774950,83.94
125.025000,102.31
125.275050,100.17
125.525100,87.60
125.775150,105.88
126.025200,110.53
126.275250,103.45
126.525300,115.59
126.775350,100.02
127.025400,105.64
127.275450,123.50
127.525500,107.24
127.775550,112.54
128.025600,99.38
128.275650,93.19
128.525700,106.41
128.775750,102.80
129.025800,104.64
129.275850,107.60
129.525900,107.31
129.775950,122.18
130.026000,87.67
130.276050,94.54
130.526100,100.10
130.776150,105.94
131.026200,90.54
131.276250,113.42
131.526300,110.88
131.776350,84.56
132.026400,93.79
132.276450,112.18
132.526500,102.88
132.776550,104.74
133.026600,98.59
133.276650,97.21
133.526700,92.92
133.776750,109.30
134.026800,102.19
134.276850,94.45
134.526900,98.31
134.776950,93.26
135.027000,109.78
135.277050,104.39
135.527100,108.69
135.777150,97.41
136.027200,96.62
136.277250,84.16
136.527300,80.25
136.777350,99.04
137.027400,94.16
137.277450,103.65
137.527500,111.73
137.777550,119.90
138.027600,88.99
138.277650,103.65
138.527700,89.18
138.777750,90.35
139.027800,110.65
139.277850,103.56
139.527900,102.80
139.777950,100.21
140.028000,111.23
140.278050,93.36
140.528100,105.29
140.778150,107.95
141.028200,89.52
141.278250,99.63
141.528300,87.30
141.778350,94.65
142.028400,108.80
142.278450,93.63
142.528500,100.09
142.778550,98.06
143.028600,99.02
143.278650,97.79
143.528700,105.40
143.778750,97.17
144.028800,87.11
144.278850,105.66
144.528900,98.50
144.778950,99.82
145.029000,6083.08
145.279050,6098.57
145.529100,6098.83
145.779150,6109.22
146.029200,6093.81
146.279250,6118.19
146.529300,6089.65
146.779350,6090.85
147.029400,6099.67
147.279450,6101.15
147.529500,6091.09
147.779550,6104.67
148.029600,6081.67
148.279650,6092.69
148.529700,6092.61
148.779750,103.33
149.029800,106.54
149.279850,80.45
149.529900,117.94
149.779950,114.30
150.030000,79.82
150.280050,101.70
150.530100,85.85
150.780150,89.19
151.030200,102.78
151.280250,90.32
151.530300,86.93
151.780350,119.80
152.030400,98.36
152.280450,98.47
152.530500,100.02
152.780550,99.15
153.030600,91.59
153.280650,106.30
153.530700,97.89
153.780750,109.54
154.030800,105.62
154.280850,110.98
154.530900,95.30
154.780950,90.84
