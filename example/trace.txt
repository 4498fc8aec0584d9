# pitch is released every 50 ticks, and its first activation has a clear run.
0 release pitch 1
0 release logger 1
0 switch pitch
12 finish pitch 1
12 switch logger
20 lock logger table

# nav takes the bus, and then needs the table.
30 release nav 1
30 switch nav
34 lock nav bus
40 wait nav table
40 switch logger

# pitch needs the bus. Then telemetry, which needs neither lock, keeps logger from finishing.
50 release pitch 2
50 switch pitch
54 wait pitch bus
54 switch logger
58 release telemetry 1
58 switch telemetry
70 enter radio
73 exit radio
88 finish telemetry 1
88 switch logger
95 unlock logger table
95 lock nav table
95 switch nav
100 release pitch 3
101 unlock nav table
102 unlock nav bus
102 lock pitch bus
102 switch pitch
107 unlock pitch bus
110 finish pitch 2
122 finish pitch 3
122 switch nav
130 finish nav 1
130 switch logger
140 finish logger 1
140 switch idle

# The recorder drops out during pitch 4.
150 release pitch 4
150 switch pitch
154 gap
160 state open pitch 4
160 resume pitch
162 finish pitch 4
162 switch idle
200 end
