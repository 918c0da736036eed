TOTALS
Buckets into trucks                     17
Buckets with no truck (not hauling)      4
Loads tipped                             5
Loads with no tip logged                 0
Part loads, topped up later              0
Tips with no load (not hauling)          0
Loads whose loading was unclear          2
Scheduled breaks given                   0
Tonnes delivered                     126.0

ROUTE Cut to Fill, loaded by EX1
3 loads, 66.0 t. A typical load is 30.0 t, in 5 buckets.

Phase (min:s)  Typical   Middle half  Loads timed  Reusable
Queue to load     0:00  0:00 to 0:00            2  no
Spot              0:40  0:40 to 0:40            2  yes
Load              1:44  1:44 to 1:44            2  yes
Haul              1:50  1:50 to 1:50            3  yes
Queue to tip      0:10  0:10 to 0:10            3  no
Tip               0:40  0:40 to 0:40            3  yes
Return               -             -            0  yes
Other stops       0:06  0:06 to 0:06            3  no

Cycle with no waiting (min:s)                  -
One truck (t/h)                                -
Excavator, if never short of trucks (t/h)  750.0
Trucks to keep it busy                         -

ROUTE Pit to Fill, loaded by EX2
2 loads, 60.0 t. A typical load is 30.0 t, in 3 buckets.

Phase (min:s)  Typical   Middle half  Loads timed  Reusable
Queue to load     0:00  0:00 to 0:00            1  no
Spot              0:40  0:40 to 0:40            1  yes
Load              1:44  1:44 to 1:44            1  yes
Haul              1:50  1:50 to 1:50            2  yes
Queue to tip      0:10  0:10 to 0:10            2  no
Tip               0:40  0:40 to 0:40            2  yes
Return               -             -            0  yes
Other stops       0:06  0:06 to 0:06            2  no

Cycle with no waiting (min:s)                  -
One truck (t/h)                                -
Excavator, if never short of trucks (t/h)  750.0
Trucks to keep it busy                         -

SCARCITY at EX1 in Cut
From                 To                   Scarce  No truck  Trucks queuing  Longest queue
2027-01-04 07:00:40  2027-01-04 07:09:12  trucks       44%              0%              0
Overall                                   trucks       44%              0%              0

SCARCITY at EX2 in Pit
Too much of its loading was unclear to tell.
