# Notes

## Rules that must always hold
1. Each bucket goes to at most one truck, and only to one that was alongside. Soil that's moved with no truck there never counts as hauling.
2. One rise in a payload accounts for only one bucket.
3. A load is never credited to one excavator when another matches more of its rises.
4. Each load is tipped at most once, and one tip never delivers two loads.
5. One truck's cycles don't overlap.
6. Queuing and scheduled breaks are never part of a reusable time, a speed or a plan.
7. When the logs show that a row is missing, the times that depend on it are left out, and not guessed.
8. An ignored reading changes nothing but its count.
9. No scarcity verdict is given where half or more of the loading was unclear.
10. Each tipped load is on just one route. Types only divide routes, and have no say in TOTALS or scarcity.
11. A job's rate is never more than its trucks or its excavator could move, and never falls with more trucks or a shorter haul.

## Other rules
These are the ones that neither SPEC.md nor README.md gives.

Files and names
- A repeated row counts once, except in a plan.
- Every file that's given is checked in full, even if the output doesn't use it. So a second, different type or distance is a bad row even for a truck or a road that the logs lack.
- A number in the distances or a plan goes by its value, so 1.2000 and 12e-1 are 1.2, and 4.0 trucks is whole.
- Names are case-sensitive, and their control characters are printed as �. Times are shown in the UTC offset of the first row that's read.
- In `--loads` and a plan, a name that a spreadsheet would run as a formula is printed with a `'` before it. If a name has anything like one in it, as `A - B` does, every cell of its row is in quotes.

Stays and tips
- A `leave` row for the last zone is always taken as an overlap within a minute of entering the new one. Later, it has to be the first for that stay, and a tip that names another zone doesn't count as tipping in the new one.
- A truck has emptied when it tips, or when its reading falls below half of its peak. A tenth of a load still counts as empty.
- A `tip_end` more than five minutes after its `tip_start` counts as another tip, with no load.
- Either of a tip's rows may name its zone, and the first that does counts. If neither does, and the truck seems to be in no zone or in its loading zone, the destination is "an unknown place".

Loads
- The closest bucket and payload rise are paired first. A tie goes to a reading that follows its bucket, and then to the truck that has waited longer.
- The "closest single match" that breaks a tie between excavators is the closest bucket and rise, even if the better pairing leaves it out.
- The trucks compete for buckets in rounds. A truck tries one excavator in each round, even if that one's buckets are all taken. Each round uses the better of the two pairings, judged over all of its trucks at once.
- A late reading counts for the stay just left whether or not it's a rise, so it isn't a rise in the new zone. It doesn't count if the truck tipped after that bucket, even in the old stay, or while its body is raised there.
- The minute in which a reading takes no bucket starts again at each tip with one time.
- A load's tonnes are the truck's last reading before it tips or arrives somewhere else, or a late one that counts for that stay, less any stuck soil. Only tipped loads count in tonnes and routes.
- A load that's topped up elsewhere is delivered once, whole, on the route of its last filling. No stuck soil is taken off its part loads. With no tip logged, each filling is a load of its own.

Timing
- Loading is unclear, and its queue, spot and load aren't timed, in each of these cases:
  - The truck came part full, or there was only one bucket.
  - The excavator paused, or put a bucket elsewhere.
  - A rise has no bucket, whatever the reason.
  - There are more rises than buckets, and the excavator's bucket just before or after the load is within `--max-lag` of one.
  - The truck's payload had already risen and emptied in that stay, since nothing shows when it joined the queue. Scarcity counts it as there from when it emptied.
- A truck's wait starts when it arrives, or at the end of a tip in that zone. A reading that falls doesn't restart it, unless the payload had risen in that stay.
- If the first bucket takes longer than `--max-pause` to come, the whole wait is queuing.
- A trip through another zone is timed only if both arriving there and leaving were logged.
- A haul isn't timed if the truck came back to its loading zone, or its payload changed by a quarter on the road. A return isn't timed if the truck carried or tipped anything on the way.
- A second arrival at a trip's end counts even if only its `leave` row was logged. It doesn't if the truck is back within a minute, even by way of another zone. Being filled with no buckets counts as being loaded after a return, but not on a haul.
- If the body goes up twice in a stay, only the tip that delivered the load decides whether the phase runs until the truck leaves.
- After a tip with one time, a truck counts as loaded again if it gets buckets, or is filled without any to over a tenth of the load that it tipped. Such a filling needs a rise more than a minute after the tip, or five minutes if it's the only rise.

Scarcity
- An excavator works from bucket to bucket in one zone, apart from breaks and gaps longer than `--off-shift`.
- Each clock hour is judged by comparing the time with no truck to the time with a queue. One has to lead by a tenth of the working time, or else neither was scarce. Hours in a row with one verdict are joined.
- A truck that waits for longer than `--off-shift`, as overnight, was parked, and none of that wait counts as queuing.
- If an empty truck is filled in the zone, gets no buckets, and the excavator logs none meanwhile, its log is taken to have a hole. The time between its buckets on either side is left out, and the truck counts as queuing before that. But if over a tenth of such fillings came while it was logging buckets, they're another loader's, and nothing is left out.
- A filling with no buckets, of a tenth of a typical load or less, with stuck soil left in both, is only the scale's wobble.
- "It did too little work to tell." comes before "Too much of its loading was unclear to tell." An excavator with no loads in a zone still gets a verdict there.

Speeds and plans
- A road's distance holds for every excavator and type on it. A row with the two zones the other way round is another road.
- A job that names "an unknown place" as its tip has `no such route`, unless a zone really has that name.
- A job on a route whose typical load is 0 t is `not timed`.
- Speeds and a plan's figures are worked out exactly, and rounded once as they're printed. A half is rounded up.
