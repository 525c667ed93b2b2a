# Water Pressure Night Keeper

Leaking pipes lose less at lower pressure. Each night the keeper polls the gauge at every zone's weakest point, and lowers the inlet valves in small steps, upstream first, while there's pressure to spare. It raises them if a zone runs short or its gauge goes quiet, and climbs back to full for the morning. A firefighting request restores pressure at once, and a daily report compares night flows. Reference nights are left untrimmed, to show how much water is saved.

To build it, and watch a pretend town's night go by in half a minute:

    stet build
    python3 demo/play.py tmp/main

## Running it
A town is a folder with a config.json, such as demo/. The program keeps its own files in saved/ there.

    tmp/main --town demo check

| Command | What it does |
|-|-|
| `check` | Checks the config, and lists each zone's supply path. |
| `run` | Keeps the pressure until it's stopped, and then restores every valve. It logs to standard error, and writes saved/reports/DATE.txt each morning. |
| `fire ZONE` | Restores the zone's supply path, even if no keeper is running, and holds it at full pressure. |
| `all-clear ZONE` | Ends that request. |
| `report [DATE]` | Prints the report on the night that ends on DATE, such as 2027-07-14, or on the latest. |
| `reference [DATE]` | Books the night that ends on DATE as a reference night, or lists every booked date. |
| `cancel-reference DATE` | Cancels that booking. |
| `savings FROM UNTIL` | Prints the water saved on those two dates and all between, which may be 366 in all. |

`run` and `fire` need the gateway's address in `GATEWAY_URL`, and send `GATEWAY_TOKEN` as a bearer token if it's set. A command exits with 1 if it couldn't do all of its work, as when a restore wasn't confirmed, and with 2 if it couldn't start. If a zone's name begins with a dash, put `--` before it.

A valve is *restored* once it reads no more than 0.1 m below `full`, after the gateway has accepted its raise. `fire`, and a keeper that's stopping, wait `open_seconds` for that. Otherwise they print a line like this one, with the last reading or else why there's none, and exit with 1. A firefighting request stays open.

    valve low: NOT CONFIRMED at full pressure: it reads 42.00 m

A running keeper logs that line if a valve still reads that far short `open_seconds` after it was first sent to full. It goes on trying, without logging the line or the valve's raises again, and logs "restored" once the valve is read at full. If a valve's steps up have left its reading no higher for `open_seconds`, it's sent to full while a zone that it feeds has a fresh reading below its minimum. Stopping a keeper can take `open_seconds`, three times `call_seconds` and eight seconds more (98 s by default), so have a service manager allow that.

Each zone's flow is sampled once a minute, and is known if four minutes in five have a sample. A reading is a minute's sample only if it's fresh (`stale_seconds`), and also no older than a fifth of the measurement's length, or 90 seconds if that's longer. From 02:00 to 04:00, that's 24 minutes.

### Reference nights and savings
On a booked night, the keeper holds every valve at full, as it does by day. From a minute before that night's `trim_from`, it's too late to book or cancel it. While a keeper can't read the bookings, it lowers and samples nothing.

That night, a zone is sampled only if every valve on its supply path was last read at full, within 0.1 m and `stale_seconds`, and no zone that its valve feeds is held for firefighting, or has been since the reading was taken. The night's report is marked "(reference night)".

    Water saved from 2026-07-10 to 2026-07-14, with flows in liters a second

    zone        nights  untrimmed  trimmed  change  cubic meters saved
    low            3/5       4.00     3.33  -16.8%               14.40
    mid            1/5       4.00     3.50  -12.5%                3.60
    high           2/5       2.00     1.62  -19.0%                5.04
    whole town     3/5      10.00     8.50  -15.0%               32.40

- A zone's row uses its own flow, which is its reported flow less those of the zones that name it in `fed_by`. That's unknown if one of those has another feeder, or if the zone is on a ring. It's also unknown unless it and they were all sampled in the very same minutes, which goes for reference nights too. In records from before the keeper noted which minutes it sampled, equal counts will do.
- The town's row uses the summed flows of the zones with no feeder, and is unknown if some zone's supply path has none of them. Either kind is also unknown if any flow in it is, or if it comes out below zero.
- Each row compares each ordinary night on which its flow is known with the latest reference night, 1 to 28 days earlier, on which it's known too. "nights" counts those, and "trimmed" and "untrimmed" are the means of their flows and their references'. Rows may use different nights, so the zones needn't add up to the town.
- **Only measured minutes are counted.** A night saves its reference's flow less its own, for the fewest minutes read that night among the zones in the row's flow. Nothing is estimated for the rest of the night, or for nights that weren't compared. A loss counts against the total.
- **A gap can hide a peak** in the town's row and in the daily report, and so look like a saving. Each flow there is the mean of whichever minutes its meter was read in.
- **Today's config gives the layout,** even for nights that were recorded under another.

A damaged record, from 28 days before FROM to UNTIL, stops `savings` as it does a report.

### config.json
Pressures are in meters of water, with up to two decimal places.

| Field | Meaning |
|-|-|
| `time_zone` | The town's, such as `Europe/London`. |
| `zones` | For each, its `name`, the zones that it's `fed_by` if any, the `minimum` at its gauge, and its valve's `lowest` and `full` settings. It may have a `settle_seconds` of its own, with the pace's limits. |
| `night` | Optional. Trimming begins at `trim_from` (23:00). Flows are measured from `flow_from` (02:00) to `flow_until` (04:00). Valves climb from `prepare_from` (05:00), to be `full_by` (06:00). |
| `pace` | Optional. A `step` (0.5) is taken only if it leaves a `margin` (2) above every minimum. The times are `poll_seconds` (10), `settle_seconds` (300), `stale_seconds` (90), a call's limit, `call_seconds` (10), and how long a valve may take to open, `open_seconds` (60). Each is above 0, and at most a day. |

A zone's *settling time* is its own `settle_seconds`, which may be shorter or longer than the pace's, or else the pace's. It's how long the zone's valve waits before a step down, after any move of its own and when the keeper starts. It also sets the length of the turns that the valve sits out for ignoring reductions.

    {"name": "harbor", "minimum": 20, "lowest": 25, "full": 40, "settle_seconds": 60}

Where zones share water, a gauge is trusted only once each move upstream has had the longest settling time on its way there. So **a valve steps no faster than the slowest zone that it feeds**, and a trunk above a zone of 900 seconds takes a step every 15 minutes or so. A quick zone below a slow one waits the slow one's time after a move up there, and its own time between its own steps. Zones on the trunk's other branches don't wait for the slow one, so they may spend their spare pressure before the trunk can.

### A gauge that's stuck
While a gauge shows the same pressure, to the centimeter, a step is judged by that pressure less how far the valves on its supply path have been read to come down, in all, since it first showed it. Raises go by the reading alone, and give nothing back. When that first holds back a step, the keeper logs this line, once until the gauge changes:

    gauge hill: may be stuck at 28.00 m

**This misses a broken gauge that wavers, and starts afresh at a restart.** It also holds back a sound gauge that's perfectly steady, as one may be below a valve that makes up for the steps upstream.

### The gateway
Every gauge and valve is reached through one gateway. It speaks JSON over HTTP, and should allow two connections for each zone, and a third for one whose restore for a fire is being tried. Rules 2 to 4 and 7 of NOTES.md rely on its keeping to this protocol.

| Call | Body | The gateway must |
|-|-|-|
| `GET /zones/NAME/gauge` | `{"pressure": 23.4, "age_seconds": 6, "flow": 4.1}` | Give the reading's true age. `flow` is the inlet's, in liters a second, and is optional. |
| `GET /zones/NAME/valve` | `{"setting": 45, "revision": 17}` | Give the `setting` that the valve really has, and not the one last ordered. Change `revision` at every command that it accepts from anyone, even one that moves nothing, and at a turn by hand. |
| `POST /zones/NAME/valve/lower` | `{"to": 44.5, "if_revision": 17, "expires_at": "2027-07-14T01:00:10Z"}` | Refuse it if the revision differs or that time has passed. So the two clocks have to agree. |
| `POST /zones/NAME/valve/raise` | `{"to": 50}` | Set the valve to the higher of `to` and its present setting. |

That's how a fire cancels a reduction that's already on its way: the restore changes the revision.

### Limits
- The keeper reopens a valve that it finds too low, so the gateway has to refuse commands for one that a crew has shut.
- A keeper goes by the saved/ that it started with. While that's missing or another folder has its place, the keeper logs that it can't read the requests and bookings, and holds every zone. What's requested or booked meanwhile goes into the other folder, so make it again as you put the first one back.
- While config.json differs from the one that the keeper started with, or can't be read, trimming goes on, but any firefighting request holds every zone. So restart the keeper when you change it.
- Booking goes by config.json as it is now, and a keeper by the one that it started with. So restart the keeper when you change the timetable, or a night that it has begun to trim could still be booked.
- It sees a move when the revision changes, or the valve is read more than 0.1 m, either way, from where it stood at its last move. A smaller move with no new revision starts no settling period, and nor does one that's undone between two polls.
- The gateway needs a fallback of its own for a keeper's machine that dies, sleeps or hangs, or the valves stay trimmed until it runs again. Readings may not age while it sleeps. A log file on a disk that hangs stops the keeper too, so send the log to a pipe or a service manager.

## What's proved
The rules are numbered as in NOTES.md. A zone's *supply path* is its own valve and every valve upstream of it. A zone is *held* while the keeper takes it to have a firefighting request.

Rules 3, 9 and 10 cover the requests and bookings that the keeper finds in saved/. A listing counts only if the keeper has then found that saved/ is still the folder that it started with. A missing saved/fires or saved/references counts as empty, and no other failure to read one is taken that way.

**Of every decision,** for any layout of zones, and for the readings, requests, bookings and time that the keeper has when it decides:
- Rule 1. No valve is lowered while a zone it feeds, however far downstream, is below its minimum, has no reading, or has one that would be stale before the reduction expires. If a zone is below its minimum or has no fresh reading, any valve on its supply path that's read below full is raised. If it has a fresh reading below its minimum, any whose read fails is sent to full.
- A zone is judged by a reading from its own gauge, kept with its own time. That's never higher or later than its newest reading, whatever order they arrived in.
- Rule 2. Within a run, reductions of any two valves that feed one zone are ordered at least a settling time plus `call_seconds` apart. That includes upstream and downstream valves. The time is the longer of that zone's and that of the zone whose valve went first.
- Rule 2. Within a run, one valve's reductions are ordered at least its zone's settling time plus `call_seconds` apart.
- Rule 3. A new firefighting request marks every valve on its supply path to be restored, and a mark stays until the gateway accepts that raise. While the request is open, none of them is lowered, and any that's read below full is sent to full. A hold ends only when the keeper has looked in saved/ and found no request for the zone. If it finds any request, every zone is held unless config.json then holds the bytes that it read as it started.
- Rule 3. A valve isn't lowered while it's marked, or until the keeper has the findings of a look at the requests that began after its last move. That this leaves no moment for a reduction after `fire` exits is only tested.
- Rule 4. A reduction is at most one step, stops at `lowest`, and leaves each zone that it feeds its minimum and the margin, even if the zone loses the whole step.
- Rule 4. A reduction needs a settled reading from each of those zones, so no reading pays for two steps. A reading is settled if, when it was taken, each valve on the supply path had been still for the longest settling time between it and the zone, counting both ends. A reduction, a raise, a restore, a change of revision that the keeper has seen, a read more than 0.1 m from where the valve was last seen to move to (rule 2), and the keeper's start all count as moves.
- Rule 4. A reduction leaves each of those zones its minimum and the margin even after taking off what has been counted against its gauge, and that count never falls until the gauge's pressure changes. The counting itself is only tested.
- If no zone has a time of its own, the keeper waits at least the pace's. That it waits no longer, and so trims such a town just as before, is only tested.
- Rule 5. From `prepare_from` to `trim_from`, nothing is lowered. A valve that's read behind an even climb to full is raised to catch up. From `poll_seconds` plus three times `call_seconds` before `full_by`, and all day, any that's read below full or can't be read is sent to full.
- The keeper notes when it first steps a valve up. If the valve reads no higher `open_seconds` after that note, it's sent to full while a zone that it feeds has a fresh reading below its minimum.
- Rule 9. A valve is lowered only if the keeper has found that tonight isn't booked. If it has found that it is, any that's read below full or can't be read is sent to full. It goes only by bookings that it has read since the night began.

**Of what's sent to the gateway:**
- A poll of a valve decides on what that valve has just shown, and then makes the call for the raise or the reduction that it decided on. While its restore is being tried, each read is still decided on, and those tries take the place of the call. No other code calls for a reduction.
- A reduction carries the setting that was decided on and the revision that was read, and expires `call_seconds` after the time of the decision. Refusing it is up to the gateway.
- `fire` exits with 0 only if saving the request succeeded, and after that every valve on the supply path had its raise accepted and was then read at full, within 0.1 m.
- Rule 7. `fire`, and a keeper that's stopping, call a valve restored just if it was read so after its raise was accepted, and otherwise call it NOT CONFIRMED. A running keeper calls one restored only if it has just read it at full, and the gateway had accepted a raise to full.
- `fire` tries to save its request even if the config can't be used, provided that it finds saved/.

**Of the report** (rule 6):
- A minute's samples are the flows of just those zones that have a fresh reading with a flow in it, within the limit on its age, and on a reference night meet the conditions below. They're added to the night's record as it was loaded, once at most for each minute, and leave the other zones' tallies alone.
- In a measurement of five minutes or more, no sample is old enough to have spanned four in five of its minutes. That one reading then gives no known flow over a whole night (rule 6) is only tested.
- A night's flow is the mean of just the minutes that were sampled, and is unknown if those are under four in five.
- A change comes out as a saving only if both flows are known and the flow fell. In a zone's row, an unknown flow is a dash, and so is each change that would need it.

**Of reference nights and savings:**
- A booking is saved or canceled only if the clock has just shown more than a minute to that night's start.
- Rule 10. On a reference night, a zone is sampled only if every valve on its supply path was last read at full, within 0.1 m and `stale_seconds`. The gauge's reading may still be from before they reached full. No zone that its valve feeds is held, or has been since that reading was taken. A reference night's record is given only such samples, and nothing is recorded while the keeper can't tell whether the night is booked.
- Rule 10. A row's flow is known only if every flow in it is and it isn't below zero, and it counts for no more minutes than any of them was read. A night is compared just if it's ordinary and known, and one of the 28 before is a known reference, and then with the latest of those.
- Rule 6. A zone's own flow is known only if it and the zones taken off it have as many minutes, and their records name the same ones. Adding a sample names its minute, and no other.
- Rule 11. The town's flow counts each zone that has no feeder once, and no other zone. A zone's own flow takes off each zone that names it once.
- The total of the nights compared is within 0.005 cubic meters of their exact sum.

## What's only tested
The proofs stop at one decision, one poll or one minute. They don't say that any valve is ever lowered, or how soon anything happens. These are only tested:
- That polling goes on, and that valves are restored as the keeper stops.
- That valves get trimmed as far as they can be, and in what order, even below one that's jammed. REVIEWS.md has cases where they aren't.
- That a request or a booking is saved where the keeper looks for it.
- Noticing a request promptly, dropping the call under way, trying a restore again, and reading the valve at its usual polls meanwhile.
- That trimming goes on once saved/ is back, that a minute isn't recorded in its place, and that a fire holds no more than its supply path under an unchanged config.json.
- How far valves have come down under a gauge that doesn't change, and so that it pays for no more than it shows to spare (rule 4). Its line in the log, and that a gauge which shows each step isn't held back.
- How often and how long a valve is read as it opens, and that this delays no other raise and no save (rule 8). The wording of those lines, and that a running keeper carries each valve's notes from poll to poll, so that it reports a jam and its end once each.
- That the note of a valve's first step up lasts through the polls that don't raise it.
- When a night starts and which night is tonight, that a booking can't land late on a slow disk, and so that a whole booked night passes with no valve lowered.
- Which records `savings` loads, that each row has the right nights and a flow whenever it should, that a night counts for all the minutes that it should, that the town's flow is unknown if a zone has no source, the means, how ties are rounded, and the layout.
- That a valve waits no longer than its zones need, and the turns that it sits out.
- Settling across a restart, sending an unreadable valve to full in time, and that every valve is full by `full_by`.
- That neither a saved/ folder that hangs nor a log that nobody reads holds up the valves.
- Reading the config, and the town's clocks as they change for summer time.
- The gateway's addresses, token and JSON, rounding its numbers, that a bad flow doesn't cost a zone its pressure reading, and that a slow reply doesn't make a reading look newer.
- Which night a minute belongs to, the measurement's length, writing and reading the files, which flows a row compares, the week's mean, and the report's layout.

The tests run the real program against a simulated town, with lost and late calls, jammed and slow valves, stuck gauges, crashes, a failing disk, and files that are moved or edited. That town checks rules 1 to 4 at each reduction from its own knowledge of the pipes, and its gauges hide a step until it has settled. Its layouts include a chain, a zone with two feeders, a ring and generated ones of five zones, with and without settling times of their own, in which each zone loses the whole of every upstream step. Scripts run the built program with 300 zones, with its log stalled, and with saved/ moved or config.json changed during a fire, and check a year's savings against a slow model. It hasn't met a real gateway.

The limits on the config's values, the gateway's numbers and a saved night's are checked at run time, as each is read.
