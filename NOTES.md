# Notes

## Open questions
- **What do the logs look like?** SPEC.md names no format, so they're CSV files of this program's own design. No real export was at hand to try.
- **Does a truck log its payload after every bucket?** That's assumed, since it's the only sign of which of the trucks in a zone is alongside. A log with one reading for each load gives tonnes, but no loading times or rates.
- **Do trucks log leaving a zone?** SPEC.md lists only arrivals, so `leave` rows are optional. Without them a trip starts at the last bucket or the end of the tip, and a wait just after those looks like travel. So does any hold-up outside the zones.
- **Should a phase that runs into a break be shortened, or left out?** It's left out. The logs don't say whether the driver stopped for the whole break, so subtracting it could make a trip look faster than it was.

## Rules that must always hold
1. Each bucket goes to at most one truck.
2. Each load is tipped at most once, and one tip never delivers two loads.
3. Soil that's moved with no truck alongside never counts as hauling.
4. Queuing is never part of a travel or loading time that I reuse.
5. A scheduled break is never part of a travel or loading time that I reuse.
6. A time that the logs don't show is left out, and never guessed.
