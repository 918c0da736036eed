# Reviews

## 2027-01-09, of 36b009f
I tried small logs at the edges of the rules for stays, readings and tips, and example/ with late readings, a ramp, tips with one time and an excavator at the tip. I found six bugs, all where two rules meet.

These showed nothing wrong: odd CSV (a BOM, CRLF, ragged rows, repeated rows or columns, a cut file, swapped files), odd numbers and dates, extreme options, a full disk, and 6,000 random logs, none of which made it panic. The 3.2 million rows took 5 to 8 s, even in one zone, or with no `leave` or tip rows.

Each case below changes this log, and is run with `--loads` and no other option unless it says so. Times are minutes and seconds after 2027-01-04 07:00:00. EX1 empties buckets in Cut at 0:30, 1:00 and 1:30, and truck T1 has these rows:

    0:00 arrive Cut     1:40 leave Cut      6:10 tip_end
    0:32 payload 10     5:00 arrive Fill    7:00 leave Fill
    1:02 payload 20     5:30 tip_start     10:00 arrive Cut
    1:32 payload 30

That rightly gives one load of 30 t in 3 buckets, with a load of 60 s, a haul of 200, a tip of 40 and a return of 180. "One time" means that `tip_end` is at 5:30 too, which rightly makes the tip 90.

### Bugs, worst first
**1. A load loses its last bucket if the truck enters the next zone before that reading comes.**
- Input: the readings are 8 s late, at 0:38, 1:08 and 1:38. Add `arrive Ramp` at 1:36 and `leave Ramp` at 2:00.
- Right: 30 t in 3 buckets, loaded in 60 s, as it is without the ramp. The truck was in Cut for all three, each reading is within `--max-lag`, and README.md allows both late readings and zones that overlap. NOTES.md takes the last reading before an arrival for the tonnes, but rule 6 would at least leave the short loading untimed.
- Got: 20 t in 2 buckets, loaded in 30 s, and not marked as unclear. The third bucket is "with no truck".
- On example/, with every reading 6 s later, `--max-lag 15s`, and a ramp from 1 s before each `leave` of the cut to 20 s after: 2,070.7 t for 2,302.4, and the Bypass job has 3,448 loads for 2,909. Either change alone gives the right figures.

**2. After a tip with one time, soil that's still aboard can become a second load, and be delivered twice.**
- Input: one time. The scale reads 30 at 5:35, while the body rises, and 0 at 6:00. EX2, which spreads soil in Fill, empties a bucket at 5:33. The driver shakes the body out, so both tip rows come again at 6:20.
- Right: one load of 30 t, a tip of 90 s and a return of 180. The truck never got heavier, so EX2's bucket isn't hauling (SPEC.md), and the second tip has no load (README.md). With two times for each tip, it does give one load.
- Got: two tipped loads and 60.0 t delivered. The first has a tip of 0 and no return. Without the shake, the false load is `not_tipped`, and the tip is still 0.
- On example/ with one time, the full reading 3 s after each tip, 0 at 35 s, and a bucket every 30 s in Embankment: 32 false loads, a typical tip of 0:00 for 0:57, and "Bypass with four" at 473.0 t/h for 443.6.

**3. With one reading for each load, a load is lost if that reading comes just after `leave`.**
- Input: the only reading is 30 at 1:38, and `leave Cut` is at 1:36.
- Right: 30 t. README.md says that one reading for each load gives tonnes. The truck was in Cut for the last bucket, and the reading is within `--max-lag`. The same late reading counts if there were earlier ones.
- Got: no load, 0.0 t, and a tip with no load.

**4. What a truck does while its position flickers out of a zone is treated as outside it.** README.md says that a truck that's back within a minute hasn't left, and NOTES.md that its stay continues. So each of these should change nothing.
- Add `leave Fill` at 5:25 and `arrive Fill` at 5:35. Got: the load goes to "an unknown place", with no haul, tip or return. It's the same with one time.
- Add `leave Cut` at 0:25 and `arrive Cut` at 0:35. Got: 2 buckets, one "with no truck", and unclear loading.
- Keep only the reading at 1:32, and add `leave Cut` at 1:25 and `arrive Cut` at 1:35. Got: no load, and 0.0 t.

**5. A return isn't timed if a tip with one time takes over a minute to empty.**
- Input: one time, with readings of 30 at 5:35, 18 at 6:05 and 0 at 6:35.
- Right: a return of 180 s. The truck read 0 before it left, so it carried nothing on the way. It's timed if `tip_end` is at 6:40, or if the 0 is at 6:30.
- Got: no return. Where every tip is that slow, the route has no cycle or truck rate, and its jobs are `not timed`.

**6. A tip is split in two if the truck enters an overlapping zone as its body comes down.**
- Input: add `arrive Ramp` at 6:05 and `leave Ramp` at 7:00, and move `leave Fill` to 6:20.
- Right: one tip of 40 s, and a return of 180. Both rows are there, and NOTES.md splits them only after five minutes.
- Got: no tip or return time, and one under "Tips with no load".

### Known gaps, for the owner to decide
README.md or NOTES.md names each of these, or it follows from a rule there. Each could hurt an estimate.

Wrong tonnes
- **One false zero loses a whole load,** if it's next to an arrival. With readings of 0 at 5:10 and 30 at 5:20, 0.0 t is delivered, though the scale came back and the tip was logged. So it is with two zeros on the road, and then 30.
- **A spike under `--max-payload` is believed.** A reading of 300 at 1:35 delivers 300 t, with nothing marked. The default of 500 is far above most trucks.
- **A false rise at the tip moves the load off its route.** With a reading of 30.6 at 5:12 and an EX2 bucket in Fill at 5:10, it's all delivered from Fill to an unknown place, by EX2. README.md warns only of "a small extra load".
- **A zone inside the cut loses the load.** With `arrive Fuel` at 0:05 and `leave Fuel` at 0:12, it's 0.0 t, though the truck never left Cut. So it is if an overlapping ramp's edge flickers while the truck waits.
- **A late `leave` for the last zone cuts a load short.** With `arrive Ramp` a minute before 0:00 and `leave Ramp` at 1:10, it's 20 t, and its 30 s of loading is timed as clear.
- **A repeated row counts once,** so `arrive`, `leave` and `arrive` for Cut in the same second leave the truck outside it, and it's 0.0 t.
- **Stuck soil over a tenth is delivered.** With 4 t stuck, the load is 34 t.

Waiting in a reusable time, though SPEC.md says that it's always kept out
- **A tip with one time takes in a queue at the exit.** With one time, `leave Fill` at 25:00 and a later return, the tip is 1,170 s. It's the same if lost rows join two stays at a gate.
- **With a `leave` row lost, a wait is travel,** even if the truck logs its other ones. Without `leave Fill`, and back at 43:20, the return is 2,230 s.
- **A false load's haul can take in a queue.** Add a bucket at 10:10, a reading of 0.8 at 10:12, `arrive Fill` at 33:20 and a tip. That's a load of 0.8 t with a haul of 1,390 s.
- **A wait under `--max-pause` is spotting.** A truck that stands for 179 s by an idle excavator has a spot of 179.

Other
- **A tip with one time is 0:00, and counts as timed, if the truck is loaded again there.** That's the open question in NOTES.md. Bug 2 shows how far it can pull the typical tip down.
- **Excavators that swing in step are guessed at.** With EX2's buckets in Cut 1 s after each of EX1's, the load goes to EX2, and isn't marked as unclear.
