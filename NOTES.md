# Notes

## Rules that must always hold
A valve *feeds* its own zone and every zone downstream of that, however far. A zone's *supply path* is all the valves that feed it. Its *settling time* is its own `settle_seconds`, or else the pace's. Comments in the code cite these rules by number.

1. No valve is lowered while a zone it feeds is below its minimum or has stale readings.
2. A valve that's lowered, or is seen to move, gets its whole settling period. Neither it nor any valve upstream or downstream of it is lowered in that period, which is never shorter than its zone's settling time.
3. A firefighting request cancels every pending reduction on its supply path, and that path goes back to full pressure at once and stays there until the all-clear. Once `fire` has exited with 0, the keeper lowers no valve on it.
4. The keeper's own step never takes the highest street below its minimum: a valve goes down one small step at a time, and only when settled readings show that much to spare. Within a run, a gauge that never changes pays for no more trimming than it shows to spare.
5. Everyone has full pressure for the morning demand.
6. The report never passes off missing readings as a saving. One reading alone never gives a zone a known flow for a measurement of five minutes or more. One zone's flow is taken off another's only if they were sampled in the very same minutes, or in an older record as many.
7. A valve is never called restored unless it was read at full, within 0.1 m, after the gateway accepted its raise.
8. Waiting for one valve to open never delays another's raise, or the saving of a request.
9. No valve is lowered on a booked night.
10. Water counts as saved only between two known flows, against a reference sampled at full pressure with no fire on it.
11. The town's total counts no water twice.

## Other rules that a user would notice
- Only a fire recalls a reduction that's on its way. If a zone falls short meanwhile, the reduction may still take effect, up to `call_seconds` after the readings allowed it, and a later poll raises the valve.
- A reduction may take `call_seconds` to take effect. So its readings have to stay fresh for that long, and its settling period starts that much later. So does the one after a raise, or after the keeper starts.
- After a quick valve's step, a slow one upstream waits only the quick zone's time.
- Before a run of steps, a valve waits `stale_seconds` plus `poll_seconds` for each valve upstream of it, so that those go first. It waits no longer for one that a slower branch is holding back.
- While a gauge's pressure stays the same, a reduction counts against it from when it's ordered until the valve is next read. A valve that wavers within 0.1 m is counted once, and a fall that the gauge showed just before the valve was read isn't counted again.
- Once a stuck gauge has paid for all that it shows to spare, its supply path isn't trimmed again, after a fire or on a later night, until it changes or the keeper restarts. A step that's undone before a sound gauge could show it counts too, until that gauge next moves by a centimeter.
- A reading that arrives after a newer one is used only if it shows no more pressure than the one in use, and it keeps its own time.
- A valve has ignored a reduction unless it goes at least halfway, whatever the gateway answered. One that keeps doing so sits out up to ten turns between tries, each of its own zone's settling time plus `stale_seconds` plus `poll_seconds`. They begin once every zone that it feeds has settled, and are no longer if it feeds a slower zone.
- A supply path goes up a step at each poll while its zone has stale readings, or under half of the margin left.
- A valve's steps up are timed from the first, whatever it was for and whatever the gateway answered, until the valve reads higher than it did then or is lowered. Once they've led to its being sent to full, it's sent there at each poll until it's full or no zone that it feeds is known to be short, even if it moves a little.
- A running keeper tries a valve that won't open for as long as it has a reason to raise it: all day, on a booked night, through a fire, or while a zone is short. By night it otherwise treats the valve as any other.
- The morning's climb ends `poll_seconds` plus three times `call_seconds` before `full_by`, so that the last raise is on time.
- A valve that's found above full is left there.
- On an ordinary night with no zone known to be short, a failed read changes nothing until `stale_seconds` have passed. Till then a gauge's last reading can still allow a step. After that, a valve that can't be read is sent to full.
- Being within 0.1 m of full only decides what's reported, and what's sampled on a reference night. A valve that's due at full is raised at each poll that reads it any lower.
- A running keeper checks that a valve has opened at its usual polls, so its lines can be a poll late. It counts `open_seconds` from the first raise to full that it sent, even if that failed, and stops counting if it lowers the valve again.
- A valve that a running keeper can't read, or whose restore for a fire the gateway hasn't yet accepted, is logged as failing, and as NOT CONFIRMED only once it's read below full. One that reaches full with none of its raises accepted isn't called restored.
- A fire's restore is tried a second after each failure until the gateway accepts it, even after the all-clear. Meanwhile the valve is read at its usual polls, and isn't lowered.
- A firefighting request never expires. A zone has one at most, so one all-clear ends it, however many crews asked.
- If `fire` can't save its request within a second, it begins restoring. Meanwhile it gives the disk 30 seconds more, and restores again once the request is saved, so each valve then has two lines.
- `fire` and a keeper that's stopping read a valve every half second until it's open, and drop a read that's still under way after `open_seconds`. A setting is rounded to the nearest centimeter before it's judged.
- After any move, a valve isn't lowered until the keeper has looked at the requests again, which it does every 0.2 seconds. That shows only at a settling time about as short, or on a slow disk.
- If the requests can't be read within five seconds, or one names a zone that the keeper doesn't know, every zone is held at full.
- saved/ may be a link, but saved/fires and saved/references can't be read if they are. Either of those counts as empty if it's missing.
- The keeper lists the bookings every second. It can't tell whether tonight is booked until it has listed them since `trim_from`, or while its latest try has failed or taken over five seconds. Valves that are already trimmed then stay so, unless there's another reason to raise them.
- If the clocks show `trim_from` twice, booking closes a minute before the first. If they skip it, it closes a minute before they jump.
- `reference DATE` and `cancel-reference` give the disk 30 seconds, so that no change lands once the night has begun. After that they exit with 1, and `reference` shows whether the change was made.
- A booking stays listed after its night.
- A reading from before the keeper started is never a reference night's sample. After a start or an all-clear, the minute waits up to 50 seconds for a newer one.
- A night's record stays the kind that it began as. If its booking is changed after that, by hand or under another timetable, the valves follow the booking, and the minutes aren't counted.
- config.json counts as changed if it differs by so much as a byte, and while that holds every zone, the log has the requests as failing. If the file can't be used, `all-clear` still works, and `fire` restores nothing itself and exits with 1.
- If nobody reads the log, a megabyte of it is kept, and later lines are dropped and counted. A command waits five seconds at most for its last lines to be read.
- The timetable follows the town's clocks. An hour that repeats is measured once, and one that's skipped counts as unread.
- A night keeps the number of minutes that it began with. If the keeper restarts with a longer timetable, the extra minutes aren't counted that night, and don't let a sample be any older.
- A zone's reported flow includes what it passes downstream. Its lowest pressure is that of the minutes sampled, and "week before" is the mean of the known flows of the seven nights before.
- In `savings`, a feeder that's named twice counts once, and a zone that names itself is on a ring.
- A night that the keeper measured none of has no report. A damaged record stops the reports that need it, until it's mended or removed.
