time_s,power_mw
0.00,35.2
0.05,35.8
0.10,30.3
0.15,26.9
0.20,25.6
0.25,30.1
0.30,25.9
0.35,24.3
0.40,30.8
0.45,30.5
0.50,32.2
0.55,26.3
0.60,30.0
0.65,29.7
0.70,24.0
0.75,32.2
0.80,31.3
0.85,39.6
0.90,30.8
0.95,29.4
1.00,34.9
1.05,30.8
1.10,33.6
1.15,28.5
1.20,30.9
1.25,34.1
1.30,32.8
1.35,30.5
1.40,25.7
1.45,31.8
1.50,30.3
1.55,32.9
1.60,30.9
1.65,34.4
1.70,29.8
1.75,30.8
1.80,32.7
1.85,25.7
1.90,28.4
1.95,28.0
2.00,37.9
2.05,29.6
2.10,32.6
2.15,32.5
2.20,28.9
2.25,23.8
2.30,33.9
2.35,28.4
2.40,32.9
2.45,24.8
2.50,28.2
2.55,35.0
2.60,35.7
2.65,24.8
2.70,24.7
2.75,29.8
2.80,32.9
2.85,30.6
2.90,31.2
2.95,26.0
3.00,32.3
3.05,2034.5
3.10,2028.3
3.15,2024.3
3.20,2027.0
3.25,2033.0
3.30,2023.1
3.35,2029.6
3.40,2026.0
3.45,2029.5
3.50,2029.0
3.55,2030.1
3.60,2036.0
3.65,2031.7
3.70,2035.3
3.75,2029.4
3.80,2028.1
3.85,31.5
3.90,18.7
3.95,29.8
4.00,30.6
4.05,25.1
4.10,31.9
4.15,27.8
4.20,20.2
4.25,29.1
4.30,26.1
4.35,27.9
4.40,29.4
4.45,35.0
4.50,30.4
4.55,29.9
4.60,31.6
4.65,22.8
4.70,35.0
4.75,25.7
4.80,31.8
4.85,25.5
4.90,26.1
4.95,28.4
5.00,37.6
5.05,2032.8
5.10,2027.6
5.15,2028.9
5.20,2025.4
5.25,2029.9
5.30,2027.7
5.35,2032.9
5.40,2024.6
5.45,2028.7
5.50,2026.6
5.55,2027.1
5.60,2032.8
5.65,2030.5
5.70,2032.3
5.75,2034.8
5.80,2034.6
5.85,2024.5
5.90,2032.1
5.95,2023.0
6.00,2029.7
6.05,2037.7
6.10,2029.2
6.15,2028.5
6.20,2030.7
6.25,2030.1
6.30,2030.1
6.35,27.0
6.40,34.3
6.45,33.6
6.50,29.2
6.55,31.3
6.60,32.6
6.65,34.1
6.70,31.6
6.75,32.8
6.80,28.9
6.85,25.7
6.90,28.0
6.95,34.1
7.00,33.9
7.05,30.6
7.10,27.7
7.15,31.2
7.20,36.7
7.25,35.4
7.30,27.3
7.35,29.8
7.40,24.2
7.45,25.5
7.50,30.8
7.55,30.1
7.60,33.9
7.65,35.1
7.70,33.3
7.75,35.3
7.80,27.8
7.85,25.5
7.90,32.0
7.95,40.7
8.00,31.4
8.05,25.4
8.10,31.0
8.15,35.7
8.20,25.9
8.25,33.2
8.30,27.6
8.35,35.1
8.40,33.1
8.45,31.2
8.50,38.0
8.55,28.4
8.60,27.3
8.65,37.4
8.70,26.5
8.75,38.8
8.80,29.8
8.85,25.9
8.90,30.0
8.95,30.5
9.00,30.8
9.05,29.2
9.10,34.3
9.15,20.7
9.20,27.8
9.25,29.0
9.30,37.3
9.35,22.0
9.40,28.6
9.45,25.4
9.50,27.3
9.55,32.6
9.60,31.6
9.65,35.8
9.70,27.6
9.75,31.1
9.80,34.7
9.85,33.6
9.90,28.7
9.95,34.5
10.00,26.3
10.05,457.2
10.10,450.6
10.15,449.5
10.20,451.1
10.25,453.4
10.30,457.0
10.35,449.4
10.40,448.5
10.45,452.3
10.50,446.5
10.55,443.2
10.60,453.3
10.65,448.5
10.70,454.5
10.75,445.9
10.80,438.4
10.85,451.1
10.90,450.6
10.95,456.4
11.00,452.1
11.05,451.2
11.10,452.3
11.15,448.5
11.20,450.3
11.25,444.6
11.30,452.1
11.35,446.8
11.40,448.2
11.45,452.8
11.50,453.7
11.55,446.0
11.60,458.0
11.65,447.6
11.70,453.3
11.75,453.8
11.80,450.9
11.85,450.7
11.90,457.2
11.95,453.6
12.00,451.8
12.05,1052.7
12.10,1057.0
12.15,1064.7
12.20,1060.8
12.25,1056.2
12.30,1057.4
12.35,1058.8
12.40,1062.7
12.45,1061.5
12.50,1064.0
12.55,1056.7
12.60,1063.9
12.65,1058.0
12.70,1058.8
12.75,1066.9
12.80,1060.3
12.85,1059.4
12.90,1059.2
12.95,1058.5
13.00,1066.2
13.05,1065.5
13.10,1062.9
13.15,1060.7
13.20,1064.2
13.25,1059.7
13.30,1061.8
13.35,1061.6
13.40,1060.4
13.45,1066.6
13.50,1067.0
13.55,1065.3
13.60,1052.3
13.65,1067.3
13.70,1062.8
13.75,1058.2
13.80,1059.9
13.85,1064.6
13.90,1064.7
13.95,1063.4
14.00,1060.6
14.05,1750.1
14.10,1753.3
14.15,1749.6
14.20,1746.4
14.25,1747.5
14.30,1749.4
14.35,1751.3
14.40,1759.1
14.45,1744.5
14.50,1751.9
14.55,1749.6
14.60,1751.2
14.65,1755.4
14.70,1755.0
14.75,1749.4
14.80,1747.8
14.85,1744.5
14.90,1749.7
14.95,1755.0
15.00,1748.9
15.05,1752.8
15.10,1752.8
15.15,1751.6
15.20,1754.3
15.25,1749.5
15.30,1746.7
15.35,1745.3
15.40,1753.7
15.45,1748.6
15.50,1748.8
15.55,1753.3
15.60,1746.8
15.65,1757.1
15.70,1752.7
15.75,1747.9
15.80,1747.5
15.85,1754.3
15.90,1745.3
15.95,1747.4
16.00,1750.0
16.05,1310.8
16.10,1310.1
16.15,1311.5
16.20,1308.5
16.25,1309.5
16.30,1315.1
16.35,1312.6
16.40,1308.2
16.45,1316.9
16.50,1302.0
16.55,1310.3
16.60,1312.7
16.65,1313.9
16.70,1310.4
16.75,1308.5
16.80,1312.3
16.85,1309.2
16.90,1311.9
16.95,1298.6
17.00,1311.5
17.05,1306.8
17.10,1313.8
17.15,1313.0
17.20,1312.9
17.25,1308.4
17.30,1311.7
17.35,1308.6
17.40,1310.9
17.45,1309.5
17.50,1306.5
17.55,1317.9
17.60,1312.9
17.65,1301.8
17.70,1313.6
17.75,1304.4
17.80,1309.1
17.85,1307.7
17.90,1307.9
17.95,1311.0
18.00,1308.7
18.05,694.2
18.10,700.0
18.15,701.5
18.20,707.1
18.25,698.3
18.30,695.2
18.35,698.5
18.40,702.6
18.45,696.5
18.50,697.1
18.55,702.2
18.60,700.0
18.65,700.9
18.70,697.5
18.75,696.7
18.80,698.7
18.85,699.4
18.90,698.7
18.95,701.7
19.00,702.2
19.05,702.2
19.10,701.9
19.15,696.5
19.20,695.5
19.25,703.2
19.30,700.1
19.35,700.5
19.40,695.4
19.45,699.2
19.50,697.4
19.55,696.5
19.60,697.5
19.65,694.0
19.70,700.3
19.75,704.7
19.80,697.2
19.85,700.4
19.90,695.6
19.95,702.7
20.00,707.5
20.05,695.1
20.10,699.1
20.15,705.7
20.20,701.5
20.25,700.5
20.30,691.8
20.35,699.4
20.40,703.7
20.45,705.7
20.50,702.6
20.55,697.7
20.60,697.3
20.65,692.7
20.70,695.7
20.75,704.5
20.80,699.5
20.85,694.6
20.90,705.3
20.95,693.3
21.00,705.0
21.05,448.7
21.10,451.4
21.15,452.7
21.20,451.0
21.25,455.1
21.30,450.1
21.35,448.7
21.40,447.4
21.45,444.2
21.50,447.2
21.55,453.9
21.60,453.3
21.65,455.6
21.70,460.9
21.75,452.9
21.80,452.0
21.85,444.7
21.90,449.0
21.95,458.8
22.00,452.1
22.05,449.4
22.10,451.2
22.15,442.4
22.20,446.7
22.25,444.8
22.30,441.4
22.35,453.1
22.40,453.9
22.45,449.3
22.50,451.4
22.55,446.0
22.60,451.8
22.65,453.1
22.70,456.1
22.75,456.2
22.80,452.0
22.85,449.5
22.90,446.7
22.95,447.6
23.00,452.5
23.05,452.3
23.10,450.1
23.15,456.7
23.20,452.6
23.25,450.1
23.30,449.2
23.35,450.3
23.40,446.2
23.45,446.1
23.50,451.4
23.55,447.7
23.60,448.9
23.65,454.9
23.70,449.2
23.75,455.3
23.80,450.0
23.85,456.1
23.90,451.9
23.95,443.0
24.00,455.0
24.05,449.2
24.10,442.1
24.15,450.5
24.20,450.6
24.25,444.8
24.30,447.6
24.35,452.2
24.40,455.6
24.45,454.6
24.50,454.9
24.55,454.5
24.60,440.1
24.65,447.1
24.70,450.7
24.75,439.2
24.80,453.1
24.85,453.6
24.90,446.9
24.95,448.5
25.00,446.2
25.05,449.9
25.10,449.8
25.15,450.0
25.20,445.9
25.25,451.5
25.30,448.6
25.35,453.8
25.40,451.3
25.45,444.1
25.50,444.2
25.55,450.3
25.60,448.1
25.65,451.9
25.70,453.2
25.75,450.1
25.80,443.3
25.85,445.2
25.90,452.3
25.95,445.8
26.00,454.4
26.05,526.6
26.10,529.1
26.15,523.5
26.20,526.6
26.25,515.2
26.30,526.2
26.35,529.3
26.40,523.4
26.45,523.6
26.50,526.8
26.55,527.3
26.60,523.8
26.65,529.7
26.70,520.4
26.75,531.5
26.80,521.4
26.85,523.7
26.90,532.3
26.95,523.0
27.00,520.4
27.05,527.3
27.10,523.3
27.15,522.5
27.20,524.2
27.25,524.0
27.30,523.1
27.35,522.9
27.40,533.4
27.45,524.3
27.50,530.9
27.55,521.4
27.60,529.2
27.65,522.0
27.70,525.2
27.75,529.5
27.80,524.9
27.85,519.1
27.90,524.8
27.95,526.4
28.00,529.3
28.05,523.0
28.10,525.8
28.15,527.3
28.20,520.4
28.25,526.6
28.30,523.7
28.35,528.8
28.40,526.6
28.45,526.3
28.50,517.3
28.55,526.6
28.60,525.5
28.65,523.2
28.70,525.0
28.75,521.9
28.80,527.7
28.85,529.6
28.90,529.4
28.95,524.9
29.00,533.7
29.05,530.4
29.10,523.2
29.15,526.4
29.20,520.5
29.25,526.5
29.30,529.9
29.35,532.1
29.40,525.3
29.45,519.8
29.50,526.3
29.55,532.4
29.60,527.6
29.65,532.1
29.70,530.3
29.75,533.2
29.80,529.4
29.85,524.3
29.90,528.8
29.95,537.1
30.00,524.9
30.05,519.6
30.10,535.4
30.15,528.6
30.20,524.5
30.25,524.6
30.30,520.8
30.35,529.8
30.40,527.6
30.45,524.5
30.50,525.3
30.55,525.3
30.60,531.3
30.65,526.3
30.70,532.5
30.75,523.6
30.80,524.6
30.85,525.1
30.90,524.8
30.95,526.6
31.00,531.1
31.05,531.8
31.10,522.7
31.15,532.1
31.20,527.4
31.25,533.4
31.30,526.3
31.35,523.7
31.40,530.2
31.45,529.5
31.50,525.2
31.55,527.1
31.60,527.5
31.65,528.2
31.70,520.1
31.75,522.2
31.80,527.2
31.85,528.0
31.90,524.9
31.95,520.0
32.00,532.4
32.05,105.8
32.10,102.8
32.15,113.4
32.20,111.5
32.25,111.2
32.30,110.3
32.35,109.3
32.40,103.1
32.45,107.1
32.50,108.4
32.55,109.5
32.60,108.9
32.65,103.0
32.70,104.6
32.75,105.7
32.80,106.2
32.85,103.5
32.90,99.7
32.95,102.1
33.00,108.2
33.05,107.0
33.10,109.3
33.15,99.5
33.20,105.3
33.25,110.6
33.30,99.2
33.35,102.7
33.40,100.3
33.45,111.8
33.50,107.1
33.55,104.7
33.60,107.6
33.65,106.6
33.70,110.6
33.75,111.7
33.80,110.7
33.85,108.4
33.90,110.1
33.95,110.3
34.00,111.7
34.05,99.7
34.10,108.4
34.15,107.3
34.20,107.6
34.25,106.0
34.30,106.7
34.35,109.0
34.40,107.8
34.45,107.5
34.50,102.7
34.55,102.0
34.60,104.0
34.65,99.9
34.70,104.9
34.75,103.6
34.80,99.8
34.85,99.2
34.90,105.1
34.95,104.7
35.00,115.7
35.05,110.5
35.10,103.9
35.15,105.0
35.20,103.0
35.25,103.8
35.30,105.6
35.35,106.8
35.40,104.5
35.45,110.3
35.50,109.6
35.55,114.8
35.60,101.8
35.65,109.7
35.70,105.5
35.75,100.6
35.80,105.8
35.85,100.4
35.90,106.9
35.95,117.9
36.00,112.2
36.05,804.3
36.10,801.8
36.15,790.8
36.20,798.7
36.25,797.6
36.30,798.7
36.35,792.8
36.40,789.1
36.45,805.4
36.50,801.8
36.55,798.2
36.60,795.0
36.65,797.7
36.70,792.0
36.75,800.8
36.80,797.7
36.85,796.4
36.90,795.3
36.95,796.7
37.00,797.5
37.05,795.4
37.10,800.8
37.15,797.8
37.20,796.6
37.25,793.6
37.30,801.9
37.35,802.2
37.40,799.8
37.45,789.6
37.50,795.6
37.55,801.0
37.60,797.1
37.65,802.1
37.70,795.2
37.75,800.2
37.80,799.1
37.85,787.2
37.90,795.4
37.95,796.1
38.00,794.5
38.05,793.4
38.10,803.4
38.15,796.5
38.20,800.2
38.25,791.6
38.30,788.7
38.35,795.1
38.40,798.6
38.45,794.1
38.50,799.1
38.55,800.2
38.60,795.2
38.65,796.8
38.70,794.0
38.75,801.3
38.80,804.1
38.85,799.0
38.90,795.0
38.95,794.2
39.00,795.9
39.05,360.6
39.10,354.0
39.15,362.9
39.20,352.1
39.25,357.0
39.30,362.3
39.35,364.1
39.40,355.4
39.45,360.2
39.50,367.1
39.55,361.7
39.60,348.2
39.65,358.1
39.70,366.5
39.75,352.4
39.80,360.7
39.85,348.6
39.90,363.4
39.95,353.6
40.00,360.2
40.05,360.6
40.10,345.9
40.15,351.3
40.20,358.3
40.25,350.9
40.30,356.9
40.35,353.2
40.40,362.4
40.45,355.0
40.50,353.3
40.55,359.6
40.60,361.9
40.65,356.4
40.70,358.1
40.75,359.0
40.80,355.0
40.85,352.2
40.90,359.1
40.95,355.6
41.00,351.5
41.05,360.4
41.10,358.7
41.15,357.6
41.20,354.0
41.25,356.1
41.30,359.4
41.35,358.9
41.40,353.7
41.45,353.4
41.50,358.4
41.55,357.7
41.60,360.4
41.65,352.4
41.70,360.7
41.75,364.1
41.80,360.8
41.85,357.5
41.90,360.6
41.95,351.9
42.00,355.2
42.05,365.2
42.10,350.5
42.15,352.4
42.20,360.3
42.25,354.4
42.30,354.7
42.35,352.5
42.40,363.7
42.45,354.6
42.50,355.9
42.55,349.7
42.60,360.1
42.65,357.0
42.70,359.0
42.75,363.3
42.80,357.6
42.85,352.2
42.90,352.9
42.95,357.3
43.00,362.3
43.05,352.2
43.10,356.0
43.15,356.4
43.20,359.6
43.25,353.4
43.30,358.2
43.35,360.1
43.40,356.8
43.45,356.6
43.50,359.5
43.55,359.3
43.60,362.0
43.65,352.7
43.70,361.9
43.75,356.1
43.80,352.4
43.85,354.8
43.90,352.1
43.95,356.2
44.00,361.1
44.05,98.0
44.10,102.3
44.15,110.1
44.20,105.8
44.25,110.2
44.30,101.7
44.35,106.8
44.40,96.6
44.45,103.6
44.50,110.0
44.55,111.9
44.60,113.5
44.65,106.8
44.70,103.5
44.75,105.5
44.80,99.3
44.85,112.4
44.90,111.7
44.95,103.4
45.00,114.3
45.05,101.6
45.10,109.2
45.15,103.8
45.20,100.0
45.25,108.6
45.30,102.4
45.35,111.8
45.40,103.4
45.45,107.4
45.50,105.1
45.55,107.5
45.60,104.5
45.65,110.3
45.70,109.4
45.75,107.3
45.80,106.5
45.85,114.9
45.90,104.2
45.95,105.2
46.00,110.1
46.05,107.0
46.10,100.5
46.15,106.4
46.20,105.5
46.25,103.0
46.30,107.8
46.35,102.5
46.40,106.0
46.45,102.5
46.50,113.2
46.55,105.9
46.60,108.8
46.65,108.1
46.70,109.8
46.75,106.4
46.80,110.0
46.85,107.5
46.90,97.2
46.95,108.2
47.00,101.8
47.05,720.8
47.10,717.9
47.15,715.5
47.20,706.9
47.25,708.4
47.30,712.3
47.35,715.5
47.40,711.5
47.45,724.9
47.50,718.8
47.55,716.6
47.60,713.1
47.65,715.6
47.70,716.0
47.75,715.2
47.80,716.7
47.85,720.2
47.90,710.0
47.95,717.9
48.00,721.4
48.05,711.5
48.10,716.2
48.15,715.5
48.20,712.4
48.25,720.8
48.30,715.7
48.35,721.6
48.40,718.6
48.45,715.9
48.50,718.1
48.55,715.5
48.60,710.4
48.65,722.7
48.70,718.5
48.75,721.6
48.80,709.8
48.85,721.2
48.90,720.3
48.95,716.8
49.00,708.5
49.05,717.4
49.10,714.3
49.15,716.2
49.20,717.2
49.25,713.4
49.30,716.5
49.35,717.0
49.40,722.8
49.45,716.6
49.50,726.4
49.55,712.3
49.60,716.5
49.65,722.0
49.70,710.7
49.75,719.5
49.80,718.6
49.85,714.6
49.90,716.0
49.95,723.2
50.00,715.2
50.05,641.1
50.10,641.7
50.15,644.8
50.20,631.7
50.25,634.1
50.30,634.6
50.35,638.9
50.40,642.5
50.45,643.3
50.50,638.9
50.55,646.1
50.60,639.7
50.65,642.8
50.70,637.0
50.75,643.3
50.80,637.1
50.85,644.6
50.90,643.5
50.95,647.5
51.00,638.3
51.05,635.4
51.10,643.3
51.15,641.3
51.20,637.9
51.25,634.6
51.30,643.2
51.35,632.2
51.40,638.1
51.45,644.3
51.50,639.0
51.55,641.8
51.60,642.0
51.65,642.4
51.70,644.2
51.75,642.6
51.80,638.5
51.85,635.1
51.90,638.9
51.95,637.4
52.00,641.6
52.05,644.9
52.10,643.1
52.15,637.2
52.20,640.8
52.25,640.0
52.30,638.1
52.35,645.2
52.40,642.5
52.45,641.4
52.50,635.1
52.55,629.5
52.60,637.1
52.65,644.6
52.70,639.1
52.75,639.9
52.80,638.9
52.85,641.9
52.90,640.0
52.95,646.9
53.00,639.5
53.05,638.9
53.10,645.7
53.15,643.0
53.20,642.8
53.25,642.1
53.30,639.8
53.35,641.3
53.40,642.1
53.45,640.4
53.50,632.5
53.55,645.5
53.60,638.1
53.65,637.7
53.70,638.6
53.75,637.1
53.80,636.5
53.85,639.7
53.90,643.5
53.95,638.8
54.00,641.9
54.05,24.6
54.10,33.0
54.15,25.5
54.20,32.8
54.25,27.0
54.30,27.6
54.35,25.0
54.40,24.9
54.45,29.1
54.50,26.1
54.55,29.1
54.60,34.5
54.65,26.6
54.70,28.7
54.75,29.6
54.80,27.5
54.85,29.9
54.90,30.9
54.95,34.2
55.00,27.1
55.05,29.1
55.10,29.4
55.15,34.9
55.20,26.0
55.25,30.7
55.30,33.1
55.35,32.3
55.40,27.2
55.45,25.9
55.50,22.6
55.55,27.9
55.60,29.0
55.65,24.0
55.70,33.4
55.75,30.7
55.80,29.0
55.85,27.9
55.90,31.9
55.95,28.9
56.00,32.0
56.05,28.1
56.10,34.2
56.15,23.5
56.20,25.7
56.25,37.2
56.30,34.2
56.35,36.6
56.40,26.8
56.45,32.9
56.50,34.0
56.55,33.7
56.60,29.3
56.65,35.9
56.70,31.7
56.75,24.8
56.80,39.9
56.85,30.5
56.90,35.0
56.95,27.2
57.00,26.3
61.05,33.5
61.10,33.3
61.15,27.0
61.20,31.0
61.25,24.7
61.30,21.8
61.35,34.4
61.40,25.4
61.45,33.0
61.50,34.3
61.55,31.5
61.60,36.1
61.65,31.5
61.70,31.2
61.75,30.0
61.80,31.7
61.85,31.4
61.90,26.3
61.95,29.8
62.00,28.5
62.05,41.4
62.10,34.9
62.15,26.8
62.20,32.4
62.25,23.0
62.30,30.2
62.35,37.3
62.40,30.3
62.45,35.1
62.50,28.5
62.55,31.8
62.60,31.5
62.65,21.2
62.70,26.8
62.75,37.6
62.80,26.7
62.85,34.8
62.90,36.9
62.95,29.8
63.00,34.0
63.05,31.5
63.10,27.6
63.15,32.3
63.20,31.7
63.25,26.1
63.30,28.2
63.35,24.6
63.40,28.7
63.45,29.8
63.50,26.1
63.55,22.5
63.60,32.7
63.65,35.1
63.70,26.4
63.75,30.3
63.80,27.3
63.85,19.5
63.90,38.5
63.95,31.2
64.00,24.4
64.05,455.1
64.10,452.9
64.15,455.7
64.20,452.9
64.25,452.1
64.30,455.7
64.35,448.9
64.40,451.0
64.45,445.7
64.50,445.4
64.55,450.8
64.60,450.9
64.65,443.7
64.70,451.5
64.75,454.0
64.80,445.0
64.85,448.6
64.90,456.9
64.95,446.6
65.00,452.3
65.05,453.1
65.10,450.7
65.15,450.6
65.20,452.3
65.25,451.1
65.30,450.6
65.35,444.1
65.40,451.0
65.45,446.8
65.50,456.0
65.55,458.9
65.60,454.5
65.65,441.4
65.70,454.0
65.75,450.5
65.80,445.6
65.85,445.1
65.90,454.2
65.95,447.4
66.00,449.7
66.05,450.3
66.10,453.8
66.15,439.3
66.20,454.9
66.25,446.8
66.30,448.4
66.35,452.5
66.40,451.5
66.45,440.8
66.50,452.4
66.55,449.4
66.60,445.9
66.65,447.5
66.70,443.6
66.75,453.1
66.80,455.9
66.85,447.5
66.90,448.1
66.95,444.2
67.00,447.2
67.05,445.9
67.10,450.1
67.15,457.0
67.20,454.2
67.25,453.9
67.30,446.1
67.35,453.3
67.40,447.1
67.45,446.5
67.50,452.9
67.55,449.6
67.60,459.9
67.65,450.8
67.70,448.8
67.75,453.0
67.80,445.4
67.85,452.7
67.90,456.2
67.95,449.5
68.00,447.9
68.05,454.5
68.10,445.5
68.15,451.5
68.20,447.9
68.25,451.2
68.30,446.9
68.35,452.4
68.40,452.2
68.45,457.0
68.50,448.5
68.55,451.8
68.60,442.9
68.65,446.9
68.70,451.1
68.75,444.5
68.80,449.6
68.85,446.4
68.90,451.9
68.95,452.4
69.00,448.1
69.05,452.6
69.10,447.8
69.15,450.5
69.20,452.1
69.25,452.2
69.30,452.4
69.35,456.8
69.40,447.4
69.45,449.4
69.50,442.7
69.55,453.5
69.60,445.5
69.65,447.6
69.70,448.0
69.75,451.7
69.80,448.9
69.85,448.9
69.90,450.3
69.95,448.7
70.00,449.9
70.05,446.1
70.10,447.8
70.15,445.1
70.20,453.4
70.25,453.6
70.30,452.7
70.35,451.3
70.40,447.6
70.45,452.2
70.50,443.8
70.55,440.0
70.60,445.2
70.65,456.0
70.70,451.0
70.75,456.2
70.80,447.1
70.85,454.0
70.90,456.4
70.95,454.0
71.00,451.1
71.05,454.3
71.10,448.2
71.15,457.1
71.20,445.4
71.25,447.0
71.30,450.1
71.35,446.9
71.40,457.0
71.45,452.7
71.50,447.1
71.55,456.7
71.60,455.4
71.65,448.5
71.70,456.3
71.75,454.7
71.80,448.0
71.85,447.8
71.90,451.2
71.95,454.6
72.00,456.3
72.05,1146.0
72.10,1138.1
72.15,1132.9
72.20,1133.2
72.25,1146.0
72.30,1144.2
72.35,1144.7
72.40,1140.0
72.45,1140.3
72.50,1141.9
72.55,1141.8
72.60,1140.3
72.65,1136.1
72.70,1134.5
72.75,1140.6
72.80,1139.4
72.85,1145.7
72.90,1135.7
72.95,1132.1
73.00,1132.1
73.05,1139.9
73.10,1146.7
73.15,1138.6
73.20,1137.2
73.25,1141.5
73.30,1146.2
73.35,1144.3
73.40,1143.5
73.45,1143.7
73.50,1138.8
73.55,700.3
73.60,701.7
73.65,707.3
73.70,691.2
73.75,697.8
73.80,701.5
73.85,699.0
73.90,699.5
73.95,698.9
74.00,696.2
74.05,702.0
74.10,705.2
74.15,698.6
74.20,701.8
74.25,704.4
74.30,697.4
74.35,699.6
74.40,694.8
74.45,706.3
74.50,706.9
74.55,699.2
74.60,708.0
74.65,703.4
74.70,692.7
74.75,702.0
74.80,701.0
74.85,702.0
74.90,702.7
74.95,698.2
75.00,704.5
75.05,701.3
75.10,707.6
75.15,699.5
75.20,690.0
75.25,707.6
75.30,702.2
75.35,692.6
75.40,697.6
75.45,696.8
75.50,703.7
75.55,697.5
75.60,704.6
75.65,698.0
75.70,703.8
75.75,697.6
75.80,695.2
75.85,702.4
75.90,699.1
75.95,702.1
76.00,693.4
76.05,695.8
76.10,698.6
76.15,707.9
76.20,701.6
76.25,693.3
76.30,687.4
76.35,707.4
76.40,701.3
76.45,694.9
76.50,704.0
76.55,703.4
76.60,708.6
76.65,700.8
76.70,698.0
76.75,703.3
76.80,694.6
76.85,698.2
76.90,696.0
76.95,697.7
77.00,694.8
77.05,694.2
77.10,695.6
77.15,701.6
77.20,700.1
77.25,699.7
77.30,701.9
77.35,703.0
77.40,701.9
77.45,708.3
77.50,701.1
77.55,701.5
77.60,698.0
77.65,704.3
77.70,705.7
77.75,688.1
77.80,703.3
77.85,695.6
77.90,701.4
77.95,700.3
78.00,695.0
78.05,1304.6
78.10,1309.0
78.15,1320.5
78.20,1305.0
78.25,1308.4
78.30,1308.8
78.35,1308.9
78.40,1314.5
78.45,1318.2
78.50,1309.8
78.55,1061.7
78.60,1058.7
78.65,1066.3
78.70,1059.8
78.75,1062.7
78.80,1059.2
78.85,1064.5
78.90,1059.7
78.95,1056.6
79.00,1067.6
79.05,1052.2
79.10,1060.7
79.15,1058.6
79.20,1056.4
79.25,1068.4
79.30,1061.4
79.35,1058.3
79.40,1056.4
79.45,1061.4
79.50,1060.0
79.55,1059.0
79.60,1057.3
79.65,1066.1
79.70,1060.9
79.75,1059.2
79.80,1055.0
79.85,1056.9
79.90,1062.9
79.95,1057.0
80.00,1062.6
80.05,1059.6
80.10,1061.6
80.15,1061.4
80.20,1058.3
80.25,1058.9
80.30,1059.7
80.35,1062.6
80.40,1069.6
80.45,1063.5
80.50,1054.8
80.55,1068.9
80.60,1059.5
80.65,1057.2
80.70,1060.5
80.75,1059.8
80.80,1061.0
80.85,1059.9
80.90,1059.9
80.95,1065.1
81.00,1066.8
81.05,1060.4
81.10,1066.4
81.15,1063.7
81.20,1064.8
81.25,1061.1
81.30,1060.8
81.35,1063.2
81.40,1056.2
81.45,1060.2
81.50,1055.5
81.55,1063.7
81.60,1060.9
81.65,1062.4
81.70,1058.7
81.75,1056.9
81.80,1063.8
81.85,1058.3
81.90,1059.1
81.95,1060.1
82.00,1061.9
82.05,640.2
82.10,635.8
82.15,635.8
82.20,644.1
82.25,638.7
82.30,639.0
82.35,636.5
82.40,643.7
82.45,641.9
82.50,637.8
82.55,633.1
82.60,647.2
82.65,637.8
82.70,635.3
82.75,638.0
82.80,635.4
82.85,640.0
82.90,637.8
82.95,635.3
83.00,642.7
83.05,636.6
83.10,632.6
83.15,641.4
83.20,637.8
83.25,635.6
83.30,633.3
83.35,637.2
83.40,637.6
83.45,638.1
83.50,638.0
83.55,645.1
83.60,644.2
83.65,641.3
83.70,642.3
83.75,638.2
83.80,634.2
83.85,642.1
83.90,645.5
83.95,637.2
84.00,637.2
84.05,637.2
84.10,634.7
84.15,642.2
84.20,635.7
84.25,645.5
84.30,646.7
84.35,640.3
84.40,639.8
84.45,636.6
84.50,643.6
84.55,640.3
84.60,634.0
84.65,636.3
84.70,641.9
84.75,638.0
84.80,641.8
84.85,641.0
84.90,645.7
84.95,639.6
85.00,644.2
85.05,644.4
85.10,645.3
85.15,638.6
85.20,641.1
85.25,650.2
85.30,639.2
85.35,637.6
85.40,640.5
85.45,635.3
85.50,636.6
85.55,638.3
85.60,638.9
85.65,644.0
85.70,635.6
85.75,639.3
85.80,641.0
85.85,638.8
85.90,643.0
85.95,648.9
86.00,635.7
86.05,26.5
86.10,28.0
86.15,27.8
86.20,27.8
86.25,31.7
86.30,37.0
86.35,39.9
86.40,29.7
86.45,21.8
86.50,36.2
86.55,30.1
86.60,28.3
86.65,34.4
86.70,29.5
86.75,29.1
86.80,26.5
86.85,33.7
86.90,33.4
86.95,26.6
87.00,27.8
87.05,35.0
87.10,27.1
87.15,28.3
87.20,26.9
87.25,29.0
87.30,33.4
87.35,30.2
87.40,34.0
87.45,32.4
87.50,21.9
87.55,29.9
87.60,29.9
87.65,23.3
87.70,33.1
87.75,29.8
87.80,28.0
87.85,32.1
87.90,33.8
87.95,32.9
88.00,27.9
88.05,29.9
88.10,39.8
88.15,24.8
88.20,30.3
88.25,30.1
88.30,36.0
88.35,32.5
88.40,30.9
88.45,28.8
88.50,35.0
88.55,30.3
88.60,29.6
88.65,30.7
88.70,32.8
88.75,30.2
88.80,31.0
88.85,33.2
88.90,27.1
88.95,29.0
89.00,30.3
89.05,172.7
89.10,172.2
89.15,168.1
89.20,165.9
89.25,168.5
89.30,168.0
89.35,173.6
89.40,172.5
89.45,170.3
89.50,165.7
89.55,164.8
89.60,170.5
89.65,172.4
89.70,171.5
89.75,169.0
89.80,172.3
89.85,162.1
89.90,174.6
89.95,176.0
90.00,170.7
90.05,171.0
90.10,169.2
90.15,173.6
90.20,166.3
90.25,167.7
90.30,171.6
90.35,164.3
90.40,172.0
90.45,171.8
90.50,170.0
90.55,168.0
90.60,177.0
90.65,167.9
90.70,170.6
90.75,173.2
90.80,169.9
90.85,174.2
90.90,170.0
90.95,171.0
91.00,170.0
91.05,172.6
91.10,167.4
91.15,173.6
91.20,174.1
91.25,165.8
91.30,164.0
91.35,164.7
91.40,166.8
91.45,172.8
91.50,170.3
91.55,177.5
91.60,176.3
91.65,163.9
91.70,168.4
91.75,168.8
91.80,176.4
91.85,173.1
91.90,173.7
91.95,166.7
92.00,178.1
92.05,165.6
92.10,170.1
92.15,166.2
92.20,166.4
92.25,171.0
92.30,166.4
92.35,172.7
92.40,172.1
92.45,170.2
92.50,172.5
92.55,174.5
92.60,174.4
92.65,165.4
92.70,172.6
92.75,173.6
92.80,168.5
92.85,168.5
92.90,174.8
92.95,172.6
93.00,170.5
93.05,175.7
93.10,173.7
93.15,176.9
93.20,168.4
93.25,173.9
93.30,162.1
93.35,167.4
93.40,176.7
93.45,166.1
93.50,169.4
93.55,168.6
93.60,171.9
93.65,174.6
93.70,176.4
93.75,169.4
93.80,171.3
93.85,173.5
93.90,174.6
93.95,168.9
94.00,175.4
94.05,164.2
94.10,171.1
94.15,164.5
94.20,168.2
94.25,166.8
94.30,177.1
94.35,176.7
94.40,173.1
94.45,170.6
94.50,162.2
94.55,163.2
94.60,170.7
94.65,172.9
94.70,172.1
94.75,167.1
94.80,166.9
94.85,172.2
94.90,179.1
94.95,172.9
95.00,169.8
95.05,169.6
95.10,171.8
95.15,171.2
95.20,164.3
95.25,176.2
95.30,171.8
95.35,172.2
95.40,168.2
95.45,174.4
95.50,174.0
95.55,167.1
95.60,174.1
95.65,167.2
95.70,162.6
95.75,173.4
95.80,166.0
95.85,167.8
95.90,166.3
95.95,169.7
96.00,168.6
96.05,170.6
96.10,171.9
96.15,176.5
96.20,171.8
96.25,172.0
96.30,172.0
96.35,173.3
96.40,173.6
96.45,171.2
96.50,165.4
96.55,166.2
96.60,171.1
96.65,168.7
96.70,168.4
96.75,167.9
96.80,167.1
96.85,174.4
96.90,173.1
96.95,164.9
97.00,170.8
97.05,169.9
97.10,168.2
97.15,174.2
97.20,171.3
97.25,170.3
97.30,166.6
97.35,173.8
97.40,171.0
97.45,171.1
97.50,167.2
97.55,176.0
97.60,157.6
97.65,164.4
97.70,163.4
97.75,164.8
97.80,165.9
97.85,168.0
97.90,168.7
97.95,170.8
98.00,175.4
98.05,32.3
98.10,30.5
98.15,29.4
98.20,31.5
98.25,33.2
98.30,27.1
98.35,37.0
98.40,29.9
98.45,33.4
98.50,20.2
98.55,30.8
98.60,28.4
98.65,35.4
98.70,34.1
98.75,31.3
98.80,32.5
98.85,28.8
98.90,26.4
98.95,34.6
99.00,25.2
99.05,27.9
99.10,25.3
99.15,26.2
99.20,28.4
99.25,33.3
99.30,26.1
99.35,32.9
99.40,22.6
99.45,26.7
99.50,26.5
99.55,32.7
99.60,35.3
99.65,20.8
99.70,30.3
99.75,36.5
99.80,30.1
99.85,36.6
99.90,34.6
99.95,31.1
100.00,24.4
100.05,27.4
100.10,36.2
100.15,26.5
100.20,25.7
100.25,28.2
100.30,35.1
100.35,30.4
100.40,23.9
100.45,27.5
100.50,32.7
100.55,34.6
100.60,36.1
100.65,32.0
100.70,31.9
100.75,26.1
100.80,27.8
100.85,24.6
100.90,29.4
100.95,31.6
101.00,30.2
101.05,26.2
101.10,32.3
101.15,33.7
101.20,34.9
101.25,21.4
101.30,20.3
101.35,25.7
101.40,32.1
101.45,34.1
101.50,32.9
101.55,30.2
101.60,31.0
101.65,29.0
101.70,27.3
101.75,26.1
101.80,42.7
101.85,29.0
101.90,32.2
101.95,32.2
102.00,33.6
102.05,719.8
102.10,723.7
102.15,728.0
102.20,717.5
102.25,717.7
102.30,716.0
102.35,718.6
102.40,715.1
102.45,721.3
102.50,722.7
102.55,724.8
102.60,725.1
102.65,718.5
102.70,720.8
102.75,716.8
102.80,720.3
102.85,720.4
102.90,722.0
102.95,719.8
103.00,715.7
103.05,724.0
103.10,719.5
103.15,714.5
103.20,713.2
103.25,722.7
103.30,712.9
103.35,722.7
103.40,726.0
103.45,722.1
103.50,723.2
103.55,722.3
103.60,717.6
103.65,720.9
103.70,712.6
103.75,722.5
103.80,722.6
103.85,720.6
103.90,724.3
103.95,719.3
104.00,713.2
104.05,285.6
104.10,280.4
104.15,277.6
104.20,277.9
104.25,278.5
104.30,280.8
104.35,275.0
104.40,280.4
104.45,278.6
104.50,282.6
104.55,278.7
104.60,282.5
104.65,276.5
104.70,281.4
104.75,278.8
104.80,284.2
104.85,281.5
104.90,284.1
104.95,278.1
105.00,277.6
105.05,279.9
105.10,275.9
105.15,278.9
105.20,285.0
105.25,275.7
105.30,277.8
105.35,280.3
105.40,286.5
105.45,288.5
105.50,277.8
105.55,278.2
105.60,281.0
105.65,277.4
105.70,272.1
105.75,282.3
105.80,281.5
105.85,281.1
105.90,282.2
105.95,280.7
106.00,277.5
106.05,359.5
106.10,356.9
106.15,357.7
106.20,352.7
106.25,357.4
106.30,356.8
106.35,353.6
106.40,354.0
106.45,355.3
106.50,357.0
106.55,354.5
106.60,352.7
106.65,357.3
106.70,352.2
106.75,358.3
106.80,353.6
106.85,356.2
106.90,361.4
106.95,348.2
107.00,351.7
107.05,354.9
107.10,356.4
107.15,353.5
107.20,353.3
107.25,354.6
107.30,353.0
107.35,357.4
107.40,354.3
107.45,356.4
107.50,357.2
107.55,359.7
107.60,354.5
107.65,355.3
107.70,358.7
107.75,348.5
107.80,357.2
107.85,353.4
107.90,360.4
107.95,355.7
108.00,353.5
108.05,361.1
108.10,354.8
108.15,353.5
108.20,358.8
108.25,349.4
108.30,356.3
108.35,359.8
108.40,352.0
108.45,360.7
108.50,355.8
108.55,354.8
108.60,350.4
108.65,362.5
108.70,362.3
108.75,355.6
108.80,358.4
108.85,349.5
108.90,357.3
108.95,358.5
109.00,354.0
109.05,104.5
109.10,106.2
109.15,103.8
109.20,100.3
109.25,109.9
109.30,110.4
109.35,109.3
109.40,109.8
109.45,111.1
109.50,105.7
109.55,95.3
109.60,107.0
109.65,104.8
109.70,102.4
109.75,108.9
109.80,103.0
109.85,102.3
109.90,116.4
109.95,105.4
110.00,107.6
110.05,109.3
110.10,109.3
110.15,106.6
110.20,109.0
110.25,106.6
110.30,105.2
110.35,105.9
110.40,109.4
110.45,109.7
110.50,108.7
110.55,101.0
110.60,106.1
110.65,109.0
110.70,105.4
110.75,108.9
110.80,107.4
110.85,111.7
110.90,98.0
110.95,107.6
111.00,111.2
111.05,109.6
111.10,105.0
111.15,106.1
111.20,105.6
111.25,108.7
111.30,109.9
111.35,104.7
111.40,111.2
111.45,108.8
111.50,98.8
111.55,105.5
111.60,106.5
111.65,104.3
111.70,107.3
111.75,106.8
111.80,106.6
111.85,105.9
111.90,108.1
111.95,104.7
112.00,109.1
112.05,100.0
112.10,107.3
112.15,105.1
112.20,105.5
112.25,108.1
112.30,104.5
112.35,94.4
112.40,101.2
112.45,106.2
112.50,105.9
112.55,105.1
112.60,104.4
112.65,109.7
112.70,107.0
112.75,102.9
112.80,103.6
112.85,110.7
112.90,107.4
112.95,108.4
113.00,107.1
113.05,30.8
113.10,27.9
113.15,26.1
113.20,26.1
113.25,26.5
113.30,36.9
113.35,32.5
113.40,30.2
113.45,29.6
113.50,23.6
113.55,33.0
113.60,23.2
113.65,34.0
113.70,28.0
113.75,24.5
113.80,35.8
113.85,26.1
113.90,28.9
113.95,29.4
114.00,24.1
114.05,31.7
114.10,24.8
114.15,29.2
114.20,25.5
114.25,36.2
114.30,30.2
114.35,35.7
114.40,27.9
114.45,30.9
114.50,32.1
114.55,30.3
114.60,28.9
114.65,34.4
114.70,31.5
114.75,30.2
114.80,33.2
114.85,19.3
114.90,25.9
114.95,31.9
115.00,28.6
115.05,28.9
115.10,24.2
115.15,28.6
115.20,35.4
115.25,28.0
115.30,26.1
115.35,28.9
115.40,34.1
115.45,27.4
115.50,23.6
115.55,30.9
115.60,28.6
115.65,30.6
115.70,23.3
115.75,25.6
115.80,28.8
115.85,31.3
115.90,36.9
115.95,35.4
116.00,34.5
116.05,2033.7
116.10,2034.1
116.15,2032.5
116.20,2032.5
116.25,2028.5
116.30,2028.1
116.35,2035.1
116.40,2025.4
116.45,2027.7
116.50,2029.1
116.55,2030.7
116.60,2027.3
116.65,2028.2
116.70,2026.9
116.75,2027.1
116.80,2028.5
116.85,2043.1
116.90,2025.4
116.95,2039.6
117.00,2025.1
117.05,2030.7
117.10,2029.7
117.15,32.5
117.20,28.8
117.25,25.8
117.30,27.8
117.35,28.7
117.40,24.1
117.45,29.6
117.50,30.4
117.55,24.1
117.60,24.8
117.65,33.1
117.70,26.3
117.75,27.4
117.80,27.7
117.85,27.5
117.90,32.1
117.95,30.9
118.00,38.3
118.05,28.6
118.10,31.4
118.15,27.3
118.20,33.7
118.25,24.0
118.30,26.7
118.35,29.1
118.40,41.0
118.45,38.7
118.50,37.8
118.55,29.9
118.60,23.9
118.65,32.2
118.70,34.2
118.75,27.3
118.80,37.7
118.85,37.7
118.90,23.3
118.95,28.4
119.00,28.9
119.05,29.0
119.10,29.4
119.15,30.1
119.20,29.0
119.25,40.2
119.30,28.1
119.35,25.2
119.40,34.6
119.45,33.9
119.50,25.5
119.55,2026.5
119.60,2026.5
119.65,2021.5
119.70,2024.8
119.75,2031.8
119.80,2024.8
119.85,2029.0
119.90,2028.9
119.95,2027.7
120.00,2031.9
120.05,2030.7
120.10,2034.9
120.15,2031.3
120.20,2027.6
120.25,2036.6
120.30,2031.2
120.35,2031.9
120.40,2031.2
120.45,2028.7
120.50,2026.3
120.55,2034.9
120.60,2027.1
120.65,2028.8
120.70,2033.5
120.75,2033.9
120.80,2030.1
120.85,2037.9
120.90,2029.1
120.95,2039.3
121.00,2035.4
121.05,30.7
121.10,29.1
121.15,34.4
121.20,23.3
121.25,32.8
121.30,32.7
121.35,36.3
121.40,35.6
121.45,31.2
121.50,31.9
121.55,26.2
121.60,32.2
121.65,27.0
121.70,24.6
121.75,37.0
121.80,37.0
121.85,29.6
121.90,31.2
121.95,39.5
122.00,24.7
122.05,36.0
122.10,28.8
122.15,32.5
122.20,29.7
122.25,36.1
122.30,34.8
122.35,29.4
122.40,34.8
122.45,33.8
122.50,35.6
122.55,25.8
122.60,33.5
122.65,30.0
122.70,31.0
122.75,23.9
122.80,38.5
122.85,29.8
122.90,31.8
122.95,24.2
123.00,29.2
123.05,30.7
123.10,30.5
123.15,25.6
123.20,31.4
123.25,28.4
123.30,33.6
123.35,25.5
123.40,34.7
123.45,25.9
123.50,25.6
123.55,31.9
123.60,32.4
123.65,31.7
123.70,27.8
123.75,28.9
123.80,26.4
123.85,34.5
123.90,23.0
123.95,25.2
