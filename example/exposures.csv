id,version,time,ra,dec,rotation,filter,status,depth,seeing
101,1,2025-09-20T03:10:00Z,0,0,0,g,accepted,23.95,0.9
101,2,2025-09-20T03:10:00Z,0,0,0,g,accepted,24.02,0.9
102,1,2025-09-20T03:15:00Z,0,0,0,r,accepted,23.71,0.8
103,1,2025-09-23T04:00:00Z,359.7,0.3,0,g,accepted,23.98,1.1
104,1,2025-09-23T04:05:00Z,359.7,0.3,0,r,accepted,23.66,1.0
105,1,2025-10-18T23:50:00Z,0,-90,0,g,accepted,23.96,1.4
106,1,2025-10-19T00:20:00Z,0,-90,30,g,accepted,23.97,1.4
107,1,2025-10-19T00:25:00Z,0,-90,30,r,accepted,23.40,1.3
108,1,2025-11-15T05:00:00Z,52,-29,0,g,accepted,24.05,0.8
109,1,2025-11-15T05:05:00Z,52,-29,0,r,accepted,23.80,0.8
201,1,2026-09-10T04:00:00Z,0.3,-0.3,0,g,accepted,24.00,0.9
202,1,2026-09-10T04:05:00Z,0.3,-0.3,0,r,accepted,23.70,0.9
203,1,2026-09-11T02:00:00Z,120,-89.7,0,g,accepted,23.50,1.9
204,1,2026-09-11T02:05:00Z,120,-89.7,0,r,accepted,23.35,1.8
205,1,2026-09-12T02:00:00Z,240,-89.7,0,r,rejected,,
206,1,2026-11-08T05:00:00Z,52.1,-29.1,0,g,accepted,24.01,0.9
207,1,2026-11-08T05:05:00Z,52.1,-29.1,0,r,accepted,23.75,0.8
208,1,2026-11-08T05:10:00Z,52.1,-29.1,0,z,accepted,22.60,0.8
