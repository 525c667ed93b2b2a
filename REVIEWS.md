# Reviews

## 2027-01-08, at f3355b4
I ran the built program against a pretend gateway. I tried zones with their own settling times (alone, in chains, on branches, across a restart and after a turn by hand), jammed valves, gauges that report at intervals, and rings of up to 500 zones. I also tried odd numbers in the config and from the gateway, the longest name, the first and last dates, twenty `fire` commands at once, a closed log, links, damaged records, and a year's savings for 2,000 zones. I found four bugs.

Times below are at the default pace. Most runs had every time scaled down, but those of bugs 2 and 4 didn't.

### Bugs
**1. If saved/ goes out of reach, the keeper gives a fire the all-clear, and trims a booked night.**
- *Input:* Trunk feeds hill, and saved/ is a link to a folder elsewhere. With a keeper running at night, run `fire hill`. Then rename the link's target, as if its disk had been unmounted.
- *Right answer:* Both valves stay at full, and the log says that the requests can't be read. Rule 3 holds them "until the all-clear", and NOTES.md holds every zone if the requests can't be read.
- *What it did:* It logged `zone hill: all clear`, and lowered trunk from 50 to 47.5 m before I stopped it. It logged no failure.
- With tonight booked in place of the fire, it lowered trunk just the same, against rule 10. `reference` then listed nothing, and exited with 0.
- It needs no link. Rename the town's folder under a running keeper, and run `fire hill` with the new name. That exits with 0, and `run` there says that a keeper is running for this town, yet that keeper lowers trunk with the request open.

**2. A downstream zone can go untrimmed for most of the night, though its gauge is never stale.**
- *Input:* The default pace. Trunk has one step to give and feeds hill, and a third zone stands alone. All have pressure to spare. The gauges take a reading every 60 s, which reaches the gateway 15 s later, so `age_seconds` runs from 15 to 75. Each gauge's first reply takes 0.3 s, and all other replies come at once.
- *Right answer:* With a start at 23:00, hill's first step comes at about 23:14, as it does if the ages run from 0 to 60. Its readings are always within `stale_seconds`, and NOTES.md has it wait just 100 s for the one valve upstream.
- *What it did:* In the tests' simulated town, hill's first step came at **03:47**, with nothing logged as failing. The built program, in real time, gave hill no step in the 25 minutes that I ran it, while the lone zone took four on the same readings. A reading every 80 s with no delay did the same in both.
- It depends on the timing of the replies. In the simulation, hill began at 23:14 if no gauge reply was late, or if all were. The real-time runs showed it with no delay added, and runs at 50 times the speed didn't.

**3. One jammed quick valve keeps a zone far below it untrimmed all night.**
- *Input:* A chain of 18 zones. The first has a `settle_seconds` of 60, and its valve accepts commands but doesn't move. The next 16 have `lowest` equal to `full`, and the last has 30 m to spare.
- *Right answer:* The last zone is trimmed. NOTES.md says of a broken quick valve, "One such valve leaves the others their turns."
- *What it did:* The last zone took no step in six hours. Without that `settle_seconds` it took 24. With a `settle_seconds` of 10, a chain of 13 is enough.

**4. A very large ring with mixed settling times stalls the keeper, which then holds the whole town for a fire that nobody asked for.**
- *Input:* A ring of 500 zones, whose `settle_seconds` are 60, none and 900 in turn, and one zone that stands alone. The disk and the gateway are healthy.
- *Right answer:* Polls stay 10 s apart and the lone zone is trimmed, as happens when no zone has a time of its own.
- *What it did:* After 15 minutes, two gaps between the lone gauge's polls were 14 and 22 s. It logged `reading firefighting requests: failing: "gave up waiting for the disk"`, briefly held all 501 zones, and sent the lone valve back to full "for firefighting". A ring of 300 and a grid of 400 raised no false alarm.

### For the owner to decide
I saw each of these. README.md or NOTES.md allows it, but it could hurt.
- **Should `fire` succeed when the keeper has an older config?** I gave hill a second feeder in config.json, without a restart. `fire hill` called that feeder restored and exited with 0, and the keeper then lowered it by 2 m with the request open.
- **Should one slow zone cost the trunk its whole night?** Trunk feeds near and far, and all three are 8 m above their minimums. With no times of their own, trunk goes down 6 m. With far at 900 s, trunk takes no step at all, where NOTES.md says only "less far".
- **Should a quick valve keep its pace above an ordinary zone?** One of 60 s that feeds a zone with no time of its own steps about every 320 s. So its own time does nothing for it, and `check` doesn't say so.
- **Should two jammed quick valves hold up a slow zone for hours?** Below two of 60 s, a zone of 900 s took its first step after 4 h 54 min, and one of 1,800 s took none.
- **Should a valve that reads 0.01 m above `full` be trimmed?** It never is, and the log doesn't say why. The 0.1 m of tolerance applies only below full.
- **Should a fire on an ordinary night count as a loss?** A held zone that drew 40 liters a second, against a reference of 5, showed +700% in the report and a loss in `savings`. Neither mentions the fire.
- **Should a reference night use a reading from before a valve reached full?** A valve stuck 20 m low and then opened. A reading from while it was stuck, still fresh, became the reference's sample. That understates later savings, and rule 11 says "sampled at full pressure".
