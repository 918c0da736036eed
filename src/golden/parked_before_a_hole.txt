TOTALS
Buckets into trucks                     3
Buckets with no truck (not hauling)     4
Loads tipped                            1
Loads with no tip logged                0
Part loads, topped up later             0
Tips with no load (not hauling)         0
Loads whose loading was unclear         0
Scheduled breaks given                  0
Tonnes delivered                     30.0

ROUTE Cut to Fill, loaded by EX1
1 load, 30.0 t. A typical load is 30.0 t, in 3 buckets.

Phase (min:s)  Typical   Middle half  Loads timed  Reusable
Queue to load     0:00  0:00 to 0:00            1  no
Spot              0:30  0:30 to 0:30            1  yes
Load              1:00  1:00 to 1:00            1  yes
Haul              3:20  3:20 to 3:20            1  yes
Queue to tip      0:30  0:30 to 0:30            1  no
Tip               0:40  0:40 to 0:40            1  yes
Return            3:00  3:00 to 3:00            1  yes
Other stops       1:00  1:00 to 1:00            1  no

Cycle with no waiting (min:s)                 8:30
One truck (t/h)                              211.8
Excavator, if never short of trucks (t/h)  1,200.0
Trucks to keep it busy                         5.7

SCARCITY at EX1 in Cut
From                 To                   Scarce  No truck  Trucks queuing  Longest queue
2027-01-04 07:00:30  2027-01-04 09:10:30  trucks       99%              0%              0
Overall                                   trucks       99%              0%              0
