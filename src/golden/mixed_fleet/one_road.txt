TOTALS
Buckets into trucks                     16
Buckets with no truck (not hauling)      0
Loads tipped                             5
Loads with no tip logged                 0
Part loads, topped up later              0
Tips with no load (not hauling)          0
Loads whose loading was unclear          0
Scheduled breaks given                   1
Wild readings (ignored)                  1
Tonnes delivered                     160.0

ROUTE Cut to Fill, loaded by EX1
4 loads, 130.0 t. A typical load is 30.0 t, in 3 buckets.

Phase (min:s)  Typical   Middle half  Loads timed  Reusable
Queue to load     0:30  0:00 to 1:23            4  no
Spot              0:40  0:40 to 0:41            4  yes
Load              0:50  0:50 to 0:56            4  yes
Haul              4:00  3:50 to 4:15            3  yes
Queue to tip      0:15  0:10 to 0:23            4  no
Tip               0:40  0:40 to 0:43            4  yes
Return            3:00  3:00 to 3:10            4  yes
Other stops       0:20  0:20 to 0:20            4  no

Cycle with no waiting (min:s)                 9:10
One truck (t/h)                              196.4
Excavator, if never short of trucks (t/h)  1,200.0
Trucks to keep it busy                         6.1

ROUTE Cut to Spoil, loaded by EX1
1 load, 30.0 t. A typical load is 30.0 t, in 3 buckets.

Phase (min:s)  Typical   Middle half  Loads timed  Reusable
Queue to load     0:00  0:00 to 0:00            1  no
Spot              0:40  0:40 to 0:40            1  yes
Load              0:50  0:50 to 0:50            1  yes
Haul              2:30  2:30 to 2:30            1  yes
Queue to tip      0:10  0:10 to 0:10            1  no
Tip               0:40  0:40 to 0:40            1  yes
Return               -             -            0  yes
Other stops       0:10  0:10 to 0:10            1  no

Cycle with no waiting (min:s)                    -
One truck (t/h)                                  -
Excavator, if never short of trucks (t/h)  1,200.0
Trucks to keep it busy                           -
Haul speed (km/h)                             12.0
Return speed (km/h)                              -

SCARCITY at EX1 in Cut
From                 To                   Scarce   No truck  Trucks queuing  Longest queue
2027-01-04 07:00:40  2027-01-04 07:11:10  neither       30%             27%              2
Overall                                   neither       30%             27%              2
