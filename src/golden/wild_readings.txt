TOTALS
Buckets into trucks                     6
Buckets with no truck (not hauling)     0
Loads tipped                            2
Loads with no tip logged                0
Part loads, topped up later             0
Tips with no load (not hauling)         0
Loads whose loading was unclear         0
Scheduled breaks given                  0
Wild readings (ignored)                 2
Tonnes delivered                     59.0

ROUTE Cut to Fill, loaded by EX1
2 loads, 59.0 t. A typical load is 29.5 t, in 3 buckets.

Phase (min:s)  Typical   Middle half  Loads timed  Reusable
Queue to load     0:36  0:18 to 0:54            2  no
Spot              0:40  0:40 to 0:40            2  yes
Load              0:52  0:52 to 0:52            2  yes
Haul              4:00  4:00 to 4:00            2  yes
Queue to tip      0:10  0:10 to 0:10            2  no
Tip               0:40  0:40 to 0:40            2  yes
Return            3:00  3:00 to 3:00            1  yes
Other stops       0:13  0:11 to 0:16            2  no

Cycle with no waiting (min:s)                 9:12
One truck (t/h)                              192.4
Excavator, if never short of trucks (t/h)  1,154.3
Trucks to keep it busy                         6.0

SCARCITY at EX1 in Cut
From                 To                   Scarce     No truck  Trucks queuing  Longest queue
2027-01-04 07:00:40  2027-01-04 07:03:04  excavator        0%             36%              1
Overall                                   excavator        0%             36%              1
