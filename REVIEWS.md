# Reviews

## 2027-01-08, at f3355b4
I ran the built program against a pretend gateway. I tried zones with their own settling times (alone, in chains, on branches, across a restart and after a turn by hand), jammed valves, gauges that report at intervals, and rings of up to 500 zones. I also tried odd numbers in the config and from the gateway, the longest name, the first and last dates, twenty `fire` commands at once, a closed log, links, damaged records, and a year's savings for 2,000 zones. I found four bugs.

Times below are at the default pace. Most runs had every time scaled down, but those of bugs 2 and 4 didn't.

### Bugs
**1. If saved/ goes out of reach, the keeper gives a fire the all-clear, and trims a booked night.**
- *Input:* Trunk feeds hill, and saved/ is a link to a folder elsewhere. With a keeper running at night, run `fire hill`. Then rename the link's target, as if its disk had been unmounted.
- *Right answer:* Both valves stay at full, and the log says that the requests can't be read. Rule 3 holds them "until the all-clear", and NOTES.md holds every zone if the requests can't be read.
- *What it did:* It logged `zone hill: all clear`, and lowered trunk from 50 to 47.5 m before I stopped it. It logged no failure.
- With tonight booked in place of the fire, it lowered trunk just the same, against rule 10. `reference` then listed nothing, and exited with 0.
- It needs no link. Rename the town's folder under a running keeper, and run `fire hill` with the new name. That exits with 0, and `run` there says that a keeper is running for this town, yet that keeper lowers trunk with the request open.

**2. A downstream zone can go untrimmed for most of the night, though its gauge is never stale.**
- *Input:* The default pace. Trunk has one step to give and feeds hill, and a third zone stands alone. All have pressure to spare. The gauges take a reading every 60 s, which reaches the gateway 15 s later, so `age_seconds` runs from 15 to 75. Each gauge's first reply takes 0.3 s, and all other replies come at once.
- *Right answer:* With a start at 23:00, hill's first step comes at about 23:14, as it does if the ages run from 0 to 60. Its readings are always within `stale_seconds`, and NOTES.md has it wait just 100 s for the one valve upstream.
- *What it did:* In the tests' simulated town, hill's first step came at **03:47**, with nothing logged as failing. The built program, in real time, gave hill no step in the 25 minutes that I ran it, while the lone zone took four on the same readings. A reading every 80 s with no delay did the same in both.
- It depends on the timing of the replies. In the simulation, hill began at 23:14 if no gauge reply was late, or if all were. The real-time runs showed it with no delay added, and runs at 50 times the speed didn't.

**3. One jammed quick valve keeps a zone far below it untrimmed all night.**
- *Input:* A chain of 18 zones. The first has a `settle_seconds` of 60, and its valve accepts commands but doesn't move. The next 16 have `lowest` equal to `full`, and the last has 30 m to spare.
- *Right answer:* The last zone is trimmed. NOTES.md says of a broken quick valve, "One such valve leaves the others their turns."
- *What it did:* The last zone took no step in six hours. Without that `settle_seconds` it took 24. With a `settle_seconds` of 10, a chain of 13 is enough.

**4. A very large ring with mixed settling times stalls the keeper, which then holds the whole town for a fire that nobody asked for.**
- *Input:* A ring of 500 zones, whose `settle_seconds` are 60, none and 900 in turn, and one zone that stands alone. The disk and the gateway are healthy.
- *Right answer:* Polls stay 10 s apart and the lone zone is trimmed, as happens when no zone has a time of its own.
- *What it did:* After 15 minutes, two gaps between the lone gauge's polls were 14 and 22 s. It logged `reading firefighting requests: failing: "gave up waiting for the disk"`, briefly held all 501 zones, and sent the lone valve back to full "for firefighting". A ring of 300 and a grid of 400 raised no false alarm.

### For the owner to decide
I saw each of these. README.md or NOTES.md allows it, but it could hurt.
- **Should `fire` succeed when the keeper has an older config?** I gave hill a second feeder in config.json, without a restart. `fire hill` called that feeder restored and exited with 0, and the keeper then lowered it by 2 m with the request open.
- **Should one slow zone cost the trunk its whole night?** Trunk feeds near and far, and all three are 8 m above their minimums. With no times of their own, trunk goes down 6 m. With far at 900 s, trunk takes no step at all, where NOTES.md says only "less far".
- **Should a quick valve keep its pace above an ordinary zone?** One of 60 s that feeds a zone with no time of its own steps about every 320 s. So its own time does nothing for it, and `check` doesn't say so.
- **Should two jammed quick valves hold up a slow zone for hours?** Below two of 60 s, a zone of 900 s took its first step after 4 h 54 min, and one of 1,800 s took none.
- **Should a valve that reads 0.01 m above `full` be trimmed?** It never is, and the log doesn't say why. The 0.1 m of tolerance applies only below full.
- **Should a fire on an ordinary night count as a loss?** A held zone that drew 40 liters a second, against a reference of 5, showed +700% in the report and a loss in `savings`. Neither mentions the fire.
- **Should a reference night use a reading from before a valve reached full?** A valve stuck 20 m low and then opened. A reading from while it was stuck, still fresh, became the reference's sample. That understates later savings, and rule 11 says "sampled at full pressure".

## 2027-01-08, at b61fab2
This second review ran the built program against a pretend gateway, and looked where the first didn't. I tried valves that refuse commands, stick or open slowly, an outage, gaps in one meter's readings, and limits on connections and open files. I found five more bugs. The code hasn't changed, so the four above are still open.

Nothing went wrong with zones named like commands or flags, a gateway under a path, a 204 or a redirect in answer to a raise, bookings for nights when the clocks jump, `nohup`, or a log that's a shared file, a socket or a full device. A fire was restored at once while 299 other zones hung, and memory stayed at 6 MB through half a million calls.

The bugs were seen at the default pace, in real time, except where one says otherwise.

### Bugs
**5. After a fire whose restore was refused, the keeper stops reading that valve, and can take a street below its minimum.**
- *Input:* Trunk, whose `lowest` and `full` are 50, feeds hill, which has 25 m against a minimum of 20. The gateway refuses trunk's commands with 409, as README.md asks for a valve that a crew has shut, and still answers its reads. Start a keeper at night, run `fire hill`, which exits with 1, and then `all-clear hill`. At 370 s, turn trunk down to 45.2 by hand, which changes its revision. Hill's gauge shows the fall 200 s later, within its settling time.
- *Right answer:* Hill takes no step, as happens in the same run without the fire. Rule 4 needs settled readings, and NOTES.md says, "Any move of a valve starts a settling period, whoever made it."
- *What it did:* It lowered hill 46 s after the turn, which left the street at **19.7 m** in place of 20.2. In 560 s it read trunk once, at the start, against 56 times without the fire. It was still sending trunk a raise every second, nearly nine minutes after the all-clear.
- It also loses a reference night. With trunk at full throughout and refusing commands, a fire that was cleared before the night began left all three zones of a town with 0/5 minutes read. Without the fire, each had 5/5.

**6. A gap in one meter's readings is shown as water saved.**
- *Input:* Trunk feeds works, and neither can be trimmed. Trunk itself uses 5 liters a second in every minute. Works uses 5, and 25 for two of the ten minutes measured. The reference night is the same, so I wrote its record with means of 14 and 9. Tonight, trunk's gauge fails for long enough to miss those two minutes.
- *Right answer:* No saving for trunk, or a dash. Its own flow was 5.00 in every minute of both nights, and rule 6 says, "The report never passes off missing readings as a saving." With no gap, `savings` prints `5.00  5.00  0.0%  0.00`.
- *What it did:* It printed `trunk  1/1  5.00  1.00  -80.0%  1.92`, with no sign of the gap. That follows README.md's formula, but no minute that was read had such a flow. The town's row showed the same 1.92 cubic meters, as -28.6%.

**7. A valve that sticks and then moves gets no settling time.**
- *Input:* Trunk feeds hill. The gateway accepts trunk's first reduction at 320 s, and changes the revision, but the valve sticks at 50. At 610 s it frees and goes to 49.5. That's neither a command nor a turn by hand, so the revision stays, as the protocol allows.
- *Right answer:* No step before 910 s. The ticket has the keeper wait after "any move", and says, "A valve never takes two steps down within its zone's settling time."
- *What it did:* It read the new setting, and lowered trunk to 49 at 630 s, **20 s** after it had moved.
- It breaks rule 2 as well. At ten times the speed, with trunk's `lowest` at 49.5 and trunk freeing at 100 s, hill was lowered 5 s into a settling time of 30.
- README.md warns that the keeper "knows of a move only by the revision", but its example is a gateway that breaks the protocol. This one keeps to it.

**8. With a token, the program can't use an `http://` gateway on another machine.**
- *Input:* Set `GATEWAY_TOKEN`, and give `GATEWAY_URL` an `http://` address that isn't the loopback.
- *Right answer:* It calls the gateway, since README.md says that this "speaks JSON over HTTP" and that the token is sent "if it's set". If refusing is wanted, README.md has to say that a token needs https.
- *What it did:* `check` passed, `run` exited with 2, and `fire` restored nothing and exited with 1. Both said that a secret needs https, and told the operator to "pass the address through web.any_plaintext_address first", which only a programmer can do.

**9. `fire` fails at a gateway that allows just the connections that README.md asks for.**
- *Input:* Three zones, and a gateway that answers in 50 ms and closes any connection past the sixth. With a keeper running, run `fire hill`.
- *Right answer:* Both valves are called restored, and it exits with 0. README.md says to "allow two connections for each zone".
- *What it did:* The keeper held all six. After 33 s, `fire` called both valves NOT CONFIRMED and exited with 1. The keeper had restored them in 0.2 s, so the alarm was false.

### For the owner to decide
I saw each of these. README.md and NOTES.md allow it or don't say, but it could hurt.
- **Should an outage hide a later jam?** The gateway was down for two minutes at night. When it came back, the keeper called a healthy, trimmed valve NOT CONFIRMED, and sent it no raise. It then logged nothing more of that valve: not five raises for a short zone, nor a real jam that left the street 2 m below its minimum for the three minutes that I watched. Without the outage, the jam is logged.
- **Should a street that's short with its valves at full be logged?** One at 5 m, against a minimum of 20, left the log empty. So did a gauge that kept giving a reading over an hour old, which stopped all trimming on its supply path.
- **Should the town's reference count while a downstream valve is stuck low?** With hill jammed 6 m short on a booked night, hill had no reference, but the town's row used that night, and showed the next as a loss of 12.5%. Rule 11 says "sampled at full pressure".
- **Should a missed morning's report be written later?** A keeper that's stopped just before `full_by` writes none. One that found yesterday's record with no report wrote only today's. So a keeper that's run only by night leaves nothing in saved/reports/, though `report` works.
- **Should a keeper start with too few open files for its town?** With 600 zones, a hard limit of 1,024 and replies that take 0.5 s, it couldn't list the requests, and sent every valve to full "for firefighting". It logged the cause, but README.md names no such need.
