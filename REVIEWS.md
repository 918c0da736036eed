# Reviews

## 2027-01-09, of 36b009f
I tried small logs at the edges of the rules for stays, readings and tips, and example/ with late readings, a ramp, tips with one time and an excavator at the tip. I found six bugs, all where two rules meet.

These showed nothing wrong: odd CSV (a BOM, CRLF, ragged rows, repeated rows or columns, a cut file, swapped files), odd numbers and dates, extreme options, a full disk, and 6,000 random logs, none of which made it panic. The 3.2 million rows took 5 to 8 s, even in one zone, or with no `leave` or tip rows.

Each case below changes this log, and is run with `--loads` and no other option unless it says so. Times are minutes and seconds after 2027-01-04 07:00:00. EX1 empties buckets in Cut at 0:30, 1:00 and 1:30, and truck T1 has these rows:

    0:00 arrive Cut     1:40 leave Cut      6:10 tip_end
    0:32 payload 10     5:00 arrive Fill    7:00 leave Fill
    1:02 payload 20     5:30 tip_start     10:00 arrive Cut
    1:32 payload 30

That rightly gives one load of 30 t in 3 buckets, with a load of 60 s, a haul of 200, a tip of 40 and a return of 180. "One time" means that `tip_end` is at 5:30 too, which rightly makes the tip 90.

### Bugs, worst first
**1. A load loses its last bucket if the truck enters the next zone before that reading comes.**
- Input: the readings are 8 s late, at 0:38, 1:08 and 1:38. Add `arrive Ramp` at 1:36 and `leave Ramp` at 2:00.
- Right: 30 t in 3 buckets, loaded in 60 s, as it is without the ramp. The truck was in Cut for all three, each reading is within `--max-lag`, and README.md allows both late readings and zones that overlap. NOTES.md takes the last reading before an arrival for the tonnes, but rule 6 would at least leave the short loading untimed.
- Got: 20 t in 2 buckets, loaded in 30 s, and not marked as unclear. The third bucket is "with no truck".
- On example/, with every reading 6 s later, `--max-lag 15s`, and a ramp from 1 s before each `leave` of the cut to 20 s after: 2,070.7 t for 2,302.4, and the Bypass job has 3,448 loads for 2,909. Either change alone gives the right figures.

**2. After a tip with one time, soil that's still aboard can become a second load, and be delivered twice.**
- Input: one time. The scale reads 30 at 5:35, while the body rises, and 0 at 6:00. EX2, which spreads soil in Fill, empties a bucket at 5:33. The driver shakes the body out, so both tip rows come again at 6:20.
- Right: one load of 30 t, a tip of 90 s and a return of 180. The truck never got heavier, so EX2's bucket isn't hauling (SPEC.md), and the second tip has no load (README.md). With two times for each tip, it does give one load.
- Got: two tipped loads and 60.0 t delivered. The first has a tip of 0 and no return. Without the shake, the false load is `not_tipped`, and the tip is still 0.
- On example/ with one time, the full reading 3 s after each tip, 0 at 35 s, and a bucket every 30 s in Embankment: 32 false loads, a typical tip of 0:00 for 0:57, and "Bypass with four" at 473.0 t/h for 443.6.

**3. With one reading for each load, a load is lost if that reading comes just after `leave`.**
- Input: the only reading is 30 at 1:38, and `leave Cut` is at 1:36.
- Right: 30 t. README.md says that one reading for each load gives tonnes. The truck was in Cut for the last bucket, and the reading is within `--max-lag`. The same late reading counts if there were earlier ones.
- Got: no load, 0.0 t, and a tip with no load.

**4. What a truck does while its position flickers out of a zone is treated as outside it.** README.md says that a truck that's back within a minute hasn't left, and NOTES.md that its stay continues. So each of these should change nothing.
- Add `leave Fill` at 5:25 and `arrive Fill` at 5:35. Got: the load goes to "an unknown place", with no haul, tip or return. It's the same with one time.
- Add `leave Cut` at 0:25 and `arrive Cut` at 0:35. Got: 2 buckets, one "with no truck", and unclear loading.
- Keep only the reading at 1:32, and add `leave Cut` at 1:25 and `arrive Cut` at 1:35. Got: no load, and 0.0 t.

**5. A return isn't timed if a tip with one time takes over a minute to empty.**
- Input: one time, with readings of 30 at 5:35, 18 at 6:05 and 0 at 6:35.
- Right: a return of 180 s. The truck read 0 before it left, so it carried nothing on the way. It's timed if `tip_end` is at 6:40, or if the 0 is at 6:30.
- Got: no return. Where every tip is that slow, the route has no cycle or truck rate, and its jobs are `not timed`.

**6. A tip is split in two if the truck enters an overlapping zone as its body comes down.**
- Input: add `arrive Ramp` at 6:05 and `leave Ramp` at 7:00, and move `leave Fill` to 6:20.
- Right: one tip of 40 s, and a return of 180. Both rows are there, and NOTES.md splits them only after five minutes.
- Got: no tip or return time, and one under "Tips with no load".

### Known gaps, for the owner to decide
README.md or NOTES.md names each of these, or it follows from a rule there. Each could hurt an estimate.

Wrong tonnes
- **One false zero loses a whole load,** if it's next to an arrival. With readings of 0 at 5:10 and 30 at 5:20, 0.0 t is delivered, though the scale came back and the tip was logged. So it is with two zeros on the road, and then 30.
- **A spike under `--max-payload` is believed.** A reading of 300 at 1:35 delivers 300 t, with nothing marked. The default of 500 is far above most trucks.
- **A false rise at the tip moves the load off its route.** With a reading of 30.6 at 5:12 and an EX2 bucket in Fill at 5:10, it's all delivered from Fill to an unknown place, by EX2. README.md warns only of "a small extra load".
- **A zone inside the cut loses the load.** With `arrive Fuel` at 0:05 and `leave Fuel` at 0:12, it's 0.0 t, though the truck never left Cut. So it is if an overlapping ramp's edge flickers while the truck waits.
- **A late `leave` for the last zone cuts a load short.** With `arrive Ramp` a minute before 0:00 and `leave Ramp` at 1:10, it's 20 t, and its 30 s of loading is timed as clear.
- **A repeated row counts once,** so `arrive`, `leave` and `arrive` for Cut in the same second leave the truck outside it, and it's 0.0 t.
- **Stuck soil over a tenth is delivered.** With 4 t stuck, the load is 34 t.

Waiting in a reusable time, though SPEC.md says that it's always kept out
- **A tip with one time takes in a queue at the exit.** With one time, `leave Fill` at 25:00 and a later return, the tip is 1,170 s. It's the same if lost rows join two stays at a gate.
- **With a `leave` row lost, a wait is travel,** even if the truck logs its other ones. Without `leave Fill`, and back at 43:20, the return is 2,230 s.
- **A false load's haul can take in a queue.** Add a bucket at 10:10, a reading of 0.8 at 10:12, `arrive Fill` at 33:20 and a tip. That's a load of 0.8 t with a haul of 1,390 s.
- **A wait under `--max-pause` is spotting.** A truck that stands for 179 s by an idle excavator has a spot of 179.

Other
- **A tip with one time is 0:00, and counts as timed, if the truck is loaded again there.** That's the open question in NOTES.md. Bug 2 shows how far it can pull the typical tip down.
- **Excavators that swing in step are guessed at.** With EX2's buckets in Cut 1 s after each of EX1's, the load goes to EX2, and isn't marked as unclear.

## 2027-01-09, a second look, of 9ada77b
The code is as it was, so the six bugs above are still open. I looked where that review didn't: shared zones, readings with mixed delays, scarcity, breaks, detours, types and plans. I found four more bugs.

These showed nothing wrong:
- 700 simulated sites with rows lost, moved and added, and random breaks. None made it panic, types never changed TOTALS or scarcity, and giving every row twice changed nothing. All 4,714 jobs priced on them agreed with exact sums done separately from `--loads`.
- Steady delays with one excavator in a zone, a reading every 5 s, UTC offsets, pipes and links as files, and a plan's numbers at their limits.
- The large log of test/large.sh with 9,900 loading zones, no readings, or a huge `--off-shift`, which took under 5 s. With `--max-lag 5m` it took 11 s.

The cases change the same small log as above, unless they name another.

### Bugs, worst first
**7. In a shared zone, readings that are over half a swing late give loads to the wrong excavator.**
- Input: the readings are 16 s late, at 0:46, 1:16 and 1:46, with `--max-lag 17s`. EX2 casts soil aside in Cut at 0:40, 1:05 and 1:35.
- Right: EX1's load, with a spot of 30 s and a load of 60. README.md allows readings up to a swing late. Alone, EX1 gets all three buckets, and its delays don't vary, so README.md's rule picks it. NOTES.md says that preferring earlier buckets has no say in that choice, but README.md warns only of excavators that swing in step.
- Got: EX2's load, with a spot of 40 and a load of 55, not marked as unclear. EX2 wins even with just two buckets, at 0:44 and 1:14, which breaks rule 7.
- On example/, with a copy of it 200 s later for EX2 and trucks of its own, every reading 10 s later, and `--max-lag 15s`: 47 of 156 loads go to the wrong excavator, 80 are unclear for 2, and neither gets a verdict. With prompt readings, or a zone each, it's right. On a simulated shift with a steady delay of 14 s, 219 of 384 were wrong.

**8. Early readings in one cut and late ones in another spoil each other's loads.**
- Input: T1's readings are 10 s early, at 0:20, 0:50 and 1:20. T2 has the same rows in Cut2, where EX2 swings as EX1 does, but its readings are 20 s late. Use `--max-lag 21s`.
- Right: two loads of 3 buckets, each loaded in 60 s, as either log gives alone. README.md allows both delays, and the two cuts share no machine. NOTES.md does say that one preference is chosen for the whole log.
- Got: T2 has 2 buckets, and unclear loading. If EX1 also casts a bucket aside at 0:05, T1 is the one that's wrong, and it isn't marked: that bucket counts as hauled, the spot is 5 s for 25, and the load is 55 for 60.
- On example/ with its readings 9 s earlier, a copy in Cut 2 with them 15 s later, and `--max-lag 20s`: 45 loads are unclear for 2, and EX1 gets no verdict. With either delay in both cuts, it's right.

**9. A tip with one time is 0:00 if the truck crosses a small zone on its way out.**
- Input: one time. Add `arrive Wash` at 6:20 and `leave Wash` at 6:40, before `leave Fill` at 7:00.
- Right: 50 s, since it left on entering the next zone, or else no time, by rule 6. It's 50 if `leave Wash` is at 7:01. README.md gives 0:00 only with no `leave` row, "since its time is already in the return", or a reload. Here the row is there, and the return isn't timed.
- Got: a tip of 0, which counts as timed. It's the same if the truck enters two overlapping zones before `leave Fill`.
- On example/ with one time, where T11, T12 and T13 cross a wash just before they leave Embankment: a typical tip of 0:00 for 0:57, and "Bypass with four" at 390.9 t/h for 368.2.

**10. After a lost tip, the next load's first bucket is taken for stuck soil.**
- Input: T1 takes two loads of 12 buckets, 30 s apart and 2.5 t each. It logs no reading when it's empty, as in example/. Both of the first tip's rows are lost.
- Right: the second load is 30 t in 12 buckets, loaded in 330 s, or else its loading isn't timed, by rule 6. The logs show the loss, and the reading of 2.5 comes 2 s after a bucket.
- Got: 27.5 t in 11 buckets, loaded in 300 s, and not marked as unclear. It needs a first bucket that's at most a tenth of the load, and it costs one load for each lost tip.

### More known gaps, for the owner to decide
README.md or NOTES.md names each of these, or it follows from a rule there.

A wrong verdict on scarcity. The first two hours of example/ are rightly `trucks`, with no truck 35% of the time and a queue 11%.
- **A truck with no scale counts as queuing while it's loaded.** Without T11's readings it's `neither`, and without T12's too it's `excavator`, with no load marked as unclear. With no readings at all, there are no loads, and it's still `excavator`. The only hint is in TOTALS, as tips with no load and buckets with no truck.
- **An empty truck that's parked or passing is a queue, if it logs leaving.** One that stands in the cut for 110 minutes makes it `excavator`, with a queue 92% of the time. So does one that takes a minute to drive through, every two minutes, at 57%.
- **Idle time is left out if the excavator casts soil into another zone.** With the 7 buckets that had no truck logged in Stockpile, it's `neither`, at 16% and 16%.
- **One truck in three with one reading for each load** makes it `neither`, at 35% and 27%.

Wrong tonnes or rates
- **A false tip during loading delivers soil twice.** With a body switch that trips from 1:10 to 1:12, it's two loads and 50 t. If it trips on the road, the load goes to an unknown place.
- **Two excavators that fill one truck double one's rate.** With EX2's buckets 7 s after each of EX1's, and 5 t in each, EX1 is rated at 1,200 t/h, though it dug half. Nothing is marked as unclear, and EX2 has no truck 100% of the time.
- **Raising `--min-rise` above stuck soil, as README.md advises, can take off real soil.** With `--min-rise 3` and a reading of 2.8 at 0:31, as the first bucket lands, the load is 27.2 t.
- **A lost `arrive` loses the whole load,** though `leave Cut` and the rises show where the truck was. So does a log that starts with the truck in the cut.
- **A change of the clocks isn't noticed, in times with no offset.** With example/'s second hour labeled as its first again, it's 1,714.1 t for 2,302.4. README.md doesn't say that a night shift needs offsets.

Wrong travel times
- **A trip ends the first time that the truck touches its last zone.** If the road crosses Fill from 2:30 to 2:40, the haul is 50 s, and 140 s of driving is "Queue to tip". If it crosses Cut from 7:50 to 8:00, the return is 50 s, and the rest is in no phase. On a road like that, every load is wrong, so the median can't help.
- **A drive to the yard for lunch or the night is a return.** With `arrive Yard` at 17:00, a break from 18:00 to 48:00, `leave Yard` at 50:00 and `arrive Cut` at 62:00, it's timed at 1,320 s. So it is with a stop of nearly 15 hours.
- **A cut inside a larger zone has no travel times.** With a Pit around example/'s cut, and every row there, no haul or return is timed, so there's no cycle.
