TOTALS
Buckets into trucks                     9
Buckets with no truck (not hauling)     0
Loads tipped                            3
Loads with no tip logged                0
Part loads, topped up later             0
Tips with no load (not hauling)         0
Loads whose loading was unclear         0
Scheduled breaks given                  0
Tonnes delivered                     90.0

ROUTE Cut to Fill, loaded by EX1
3 loads, 90.0 t. A typical load is 30.0 t, in 3 buckets.

Phase (min:s)  Typical   Middle half  Loads timed  Reusable
Queue to load     0:00  0:00 to 0:00            3  no
Spot              0:40  0:40 to 0:40            3  yes
Load              1:00  1:00 to 1:00            3  yes
Haul              4:00  4:00 to 4:00            3  yes
Queue to tip      0:30  0:30 to 0:30            3  no
Tip               1:00  0:55 to 1:10            3  yes
Return            3:20  3:20 to 3:20            3  yes
Other stops       0:10  0:10 to 0:10            3  no

Cycle with no waiting (min:s)                10:00
One truck (t/h)                              180.0
Excavator, if never short of trucks (t/h)  1,080.0
Trucks to keep it busy                         6.0
Haul speed (km/h)                             18.0
Return speed (km/h)                           21.6

SCARCITY at EX1 in Cut
From                 To                   Scarce  No truck  Trucks queuing  Longest queue
2027-01-04 07:00:40  2027-01-04 07:22:50  trucks       80%              0%              0
Overall                                   trucks       80%              0%              0
