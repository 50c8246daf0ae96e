hour,demand_mw
00:00,260
01:00,240
02:00,230
03:00,225
04:00,230
05:00,270
06:00,360
07:00,470
08:00,540
09:00,550
10:00,530
11:00,510
12:00,500
13:00,490
14:00,490
15:00,520
16:00,590
17:00,650
18:00,640
19:00,590
20:00,520
21:00,440
22:00,360
23:00,300
