TOTALS
Buckets into trucks                      4
Buckets with no truck (not hauling)     16
Loads tipped                             4
Loads with no tip logged                 0
Part loads, topped up later              0
Tips with no load (not hauling)          0
Loads whose loading was unclear          4
Scheduled breaks given                   0
Tonnes delivered                     120.0

ROUTE Cut to Fill, loaded by EX1
4 loads, 120.0 t. A typical load is 30.0 t, in 1 bucket.

Phase (min:s)  Typical   Middle half  Loads timed  Reusable
Queue to load        -             -            0  no
Spot                 -             -            0  yes
Load                 -             -            0  yes
Haul              1:50  1:50 to 1:50            4  yes
Queue to tip      0:10  0:10 to 0:10            4  no
Tip               0:40  0:40 to 0:40            4  yes
Return            1:33  1:33 to 1:33            2  yes
Other stops       0:09  0:06 to 0:11            4  no

Cycle with no waiting (min:s)              -
One truck (t/h)                            -
Excavator, if never short of trucks (t/h)  -
Trucks to keep it busy                     -

SCARCITY at EX1 in Cut
Too much of its loading was unclear to tell.
