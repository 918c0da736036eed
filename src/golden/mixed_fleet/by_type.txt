TOTALS
Buckets into trucks                     16
Buckets with no truck (not hauling)      0
Loads tipped                             5
Loads with no tip logged                 0
Part loads, topped up later              0
Tips with no load (not hauling)          0
Loads whose loading was unclear          0
Scheduled breaks given                   1
Tonnes delivered                     160.0

ROUTE Cut to Fill, loaded by EX1
1 load, 40.0 t. A typical load is 40.0 t, in 4 buckets.

Phase (min:s)  Typical   Middle half  Loads timed  Reusable
Queue to load     1:00  1:00 to 1:00            1  no
Spot              0:45  0:45 to 0:45            1  yes
Load              1:15  1:15 to 1:15            1  yes
Haul              4:30  4:30 to 4:30            1  yes
Queue to tip      0:10  0:10 to 0:10            1  no
Tip               0:50  0:50 to 0:50            1  yes
Return            3:40  3:40 to 3:40            1  yes
Other stops       0:20  0:20 to 0:20            1  no

Cycle with no waiting (min:s)                11:00
One truck (t/h)                              218.2
Excavator, if never short of trucks (t/h)  1,200.0
Trucks to keep it busy                         5.5
Haul speed (km/h)                             16.0
Return speed (km/h)                           19.6

ROUTE Cut to Fill, loaded by EX1 into ADT30
3 loads, 90.0 t. A typical load is 30.0 t, in 3 buckets.

Phase (min:s)  Typical   Middle half  Loads timed  Reusable
Queue to load     0:00  0:00 to 1:15            3  no
Spot              0:40  0:40 to 0:40            3  yes
Load              0:50  0:50 to 0:50            3  yes
Haul              3:50  3:45 to 3:55            2  yes
Queue to tip      0:20  0:15 to 0:25            3  no
Tip               0:40  0:40 to 0:40            3  yes
Return            3:00  3:00 to 3:00            3  yes
Other stops       0:20  0:20 to 0:20            3  no

Cycle with no waiting (min:s)                 9:00
One truck (t/h)                              200.0
Excavator, if never short of trucks (t/h)  1,200.0
Trucks to keep it busy                         6.0
Haul speed (km/h)                             18.8
Return speed (km/h)                           24.0

ROUTE Cut to Spoil, loaded by EX1 into ADT30
1 load, 30.0 t. A typical load is 30.0 t, in 3 buckets.

Phase (min:s)  Typical   Middle half  Loads timed  Reusable
Queue to load     0:00  0:00 to 0:00            1  no
Spot              0:40  0:40 to 0:40            1  yes
Load              0:50  0:50 to 0:50            1  yes
Haul              2:30  2:30 to 2:30            1  yes
Queue to tip      0:10  0:10 to 0:10            1  no
Tip               0:40  0:40 to 0:40            1  yes
Return               -             -            0  yes
Other stops       0:10  0:10 to 0:10            1  no

Cycle with no waiting (min:s)                    -
One truck (t/h)                                  -
Excavator, if never short of trucks (t/h)  1,200.0
Trucks to keep it busy                           -

SCARCITY at EX1 in Cut
From                 To                   Scarce   No truck  Trucks queuing  Longest queue
2027-01-04 07:00:40  2027-01-04 07:11:10  neither       30%             27%              2
Overall                                   neither       30%             27%              2
