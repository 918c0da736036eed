TOTALS
Buckets into trucks                    10
Buckets with no truck (not hauling)     0
Loads tipped                            2
Loads with no tip logged                0
Part loads, topped up later             0
Tips with no load (not hauling)         0
Loads whose loading was unclear         0
Scheduled breaks given                  0
Tonnes delivered                     60.0

ROUTE Cut to Fill, loaded by EX1
1 load, 30.0 t. A typical load is 30.0 t, in 5 buckets.

Phase (min:s)  Typical   Middle half  Loads timed  Reusable
Queue to load     0:00  0:00 to 0:00            1  no
Spot              0:40  0:40 to 0:40            1  yes
Load              1:44  1:44 to 1:44            1  yes
Haul              4:00  4:00 to 4:00            1  yes
Queue to tip      0:10  0:10 to 0:10            1  no
Tip               0:40  0:40 to 0:40            1  yes
Return            3:20  3:20 to 3:20            1  yes
Other stops       0:15  0:15 to 0:15            1  no

Cycle with no waiting (min:s)              10:24
One truck (t/h)                            173.1
Excavator, if never short of trucks (t/h)  750.0
Trucks to keep it busy                       4.3

ROUTE Cut to Spoil, loaded by EX2
1 load, 30.0 t. A typical load is 30.0 t, in 5 buckets.

Phase (min:s)  Typical   Middle half  Loads timed  Reusable
Queue to load     0:00  0:00 to 0:00            1  no
Spot              0:37  0:37 to 0:37            1  yes
Load              1:52  1:52 to 1:52            1  yes
Haul              2:30  2:30 to 2:30            1  yes
Queue to tip      0:10  0:10 to 0:10            1  no
Tip               0:40  0:40 to 0:40            1  yes
Return            2:00  2:00 to 2:00            1  yes
Other stops       0:15  0:15 to 0:15            1  no

Cycle with no waiting (min:s)               7:39
One truck (t/h)                            235.3
Excavator, if never short of trucks (t/h)  724.8
Trucks to keep it busy                       3.1

SCARCITY at EX1 in Cut
From                 To                   Scarce   No truck  Trucks queuing  Longest queue
2027-01-04 07:00:40  2027-01-04 07:02:24  neither        0%              0%              0
Overall                                   neither        0%              0%              0

SCARCITY at EX2 in Cut
From                 To                   Scarce   No truck  Trucks queuing  Longest queue
2027-01-04 07:01:37  2027-01-04 07:03:29  neither        0%              0%              0
Overall                                   neither        0%              0%              0
