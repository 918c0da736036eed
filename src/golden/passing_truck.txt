TOTALS
Buckets into trucks                     6
Buckets with no truck (not hauling)     0
Loads tipped                            2
Loads with no tip logged                0
Part loads, topped up later             0
Tips with no load (not hauling)         0
Loads whose loading was unclear         0
Scheduled breaks given                  0
Tonnes delivered                     60.0

ROUTE Cut to Fill, loaded by EX1
2 loads, 60.0 t. A typical load is 30.0 t, in 3 buckets.

Phase (min:s)  Typical   Middle half  Loads timed  Reusable
Queue to load     0:00  0:00 to 0:00            2  no
Spot              0:40  0:40 to 0:40            2  yes
Load              0:52  0:52 to 0:52            2  yes
Haul              4:08  4:08 to 4:08            2  yes
Queue to tip      0:10  0:10 to 0:10            2  no
Tip               0:40  0:40 to 0:40            2  yes
Return            3:30  3:30 to 3:30            1  yes
Other stops       0:00  0:00 to 0:00            1  no

Cycle with no waiting (min:s)                 9:50
One truck (t/h)                              183.1
Excavator, if never short of trucks (t/h)  1,173.9
Trucks to keep it busy                         6.4

SCARCITY at EX1 in Cut
From                 To                   Scarce  No truck  Trucks queuing  Longest queue
2027-01-04 07:00:40  2027-01-04 07:11:32  trucks       35%              8%              1
Overall                                   trucks       35%              8%              1
