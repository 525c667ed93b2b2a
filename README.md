# Water Pressure Night Keeper

Leaking pipes lose less water at lower pressure. This program is for a town that has to save water in a drought: it lowers the pressure at night, zone by zone, as far as the highest streets can spare it.

Each zone has an inlet valve, and a gauge at its weakest point. The running program, called the *keeper*, reads the gauges and lowers the valves in small steps, upstream first. It raises them if a street runs short or a gauge goes quiet, and brings them back to full for the morning. A firefighting request restores the pressure at once. A daily report compares night flows, and you can leave some nights untrimmed to see how much water is saved.

Zones feed one another. A zone's *supply path* is its own valve and every valve upstream of it.

## Getting started
A town is a folder with a config.json, and the program keeps its own files in saved/ there. This is the whole of demo/config.json. Pressures are in meters of water.

    {
      "time_zone": "Europe/London",
      "zones": [
        {"name": "trunk", "minimum": 20, "lowest": 45, "full": 60},
        {"name": "old-town", "fed_by": ["trunk"], "minimum": 20, "lowest": 35, "full": 50},
        {"name": "hilltop", "fed_by": ["old-town"], "minimum": 15, "lowest": 30, "full": 45},
        {"name": "harbor", "fed_by": ["trunk"], "minimum": 20, "lowest": 25, "full": 40}
      ]
    }

So hilltop's valve may be set from 30 to 45 m, and its highest street needs 15 m. Build the program, and check that town:

    stet build
    tmp/main --town demo check

That prints each zone's supply path:

    trunk: trunk
    old-town: old-town, trunk
    hilltop: hilltop, old-town, trunk
    harbor: harbor, trunk

### Running a night
The main job is `run`, which reaches the gauges and valves through a gateway. To try it, demo/pretend.py acts as the gateway, and copies the demo town with a faster pace and a night that begins at once and lasts 25 seconds. These commands run a keeper through that night, with a fire on the hilltop, and then print the report and stop the keeper.

    python3 demo/pretend.py tmp/town 8471 &
    sleep 1
    export GATEWAY_URL=http://127.0.0.1:8471
    tmp/main --town tmp/town run &
    sleep 6
    tmp/main --town tmp/town fire hilltop
    sleep 2
    tmp/main --town tmp/town all-clear hilltop
    sleep 18
    tmp/main --town tmp/town report
    kill $!
    wait

The log has lines like these:

    valve trunk: lowered to 58.00 m
    valve old-town: lowered to 48.00 m
    zone hilltop: held for firefighting
    valve trunk: raised to 60.00 m for firefighting
    zone hilltop: all clear
    valve harbor: raised to 40.00 m for the day's demand

The daily report looks like this, with today's date. It has dashes where there are no earlier nights to compare with.

    Night flows for 2027-01-08, in liters a second

    zone      flow  night before  change  week before  change  lowest pressure  minutes read
    trunk     4.00             -       -            -       -          28.00 m           1/1
    old-town  3.43             -       -            -       -          24.00 m           1/1
    hilltop   3.23             -       -            -       -          22.60 m           1/1
    harbor    3.14             -       -            -       -          22.00 m           1/1

`python3 demo/play.py tmp/main` plays the same night in one command. For a real town, write its config.json, put your gateway's address in `GATEWAY_URL`, and leave `run` going day and night.

## Using it
| Command | What it does |
|-|-|
| `check` | Checks the config, and lists each zone's supply path. |
| `run` | Keeps the pressure until it's stopped, and then restores every valve. It logs to standard error, and writes saved/reports/DATE.txt each morning. |
| `fire ZONE` | Restores the zone's supply path, even if no keeper is running, and holds it at full pressure. |
| `all-clear ZONE` | Ends that request. |
| `report [DATE]` | Prints the report on the night that ends on DATE, such as 2027-07-14, or on the latest. |
| `reference [DATE]` | Books the night that ends on DATE as a reference night, or lists every booked date. |
| `cancel-reference DATE` | Cancels that booking. |
| `savings FROM UNTIL` | Prints the water saved on those two dates and all between, which may be 366 in all. |

`run` and `fire` need the gateway's address in `GATEWAY_URL`, and send `GATEWAY_TOKEN` as a bearer token if it's set. A command exits with 1 if it couldn't do all of its work, as when a restore wasn't confirmed, and with 2 if it couldn't start. If a zone's name begins with a dash, put `--` before it.

A valve is *restored* once it reads no more than 0.1 m below `full`, after the gateway has accepted its raise. `fire`, and a keeper that's stopping, wait `open_seconds` for that. Otherwise they print a line like this one, with the last reading or else why there's none, and exit with 1. A firefighting request stays open.

    valve low: NOT CONFIRMED at full pressure: it reads 42.00 m

A running keeper logs that line if a valve still reads more than 0.1 m below full `open_seconds` after it was first sent to full. It goes on trying, without logging the line or the valve's raises again, and logs "restored" once the valve is read at full. If a valve's steps up have left its reading no higher for `open_seconds`, it's sent to full while a zone that it feeds has a fresh reading below its minimum. Stopping a keeper can take `open_seconds`, three times `call_seconds` and eight seconds more (98 s by default), so have a service manager allow that.

Each zone's flow is sampled once a minute, and is known if four minutes in five have a sample. A reading is a minute's sample only if it's fresh (`stale_seconds`), and also no older than a fifth of the measurement's length, or 90 seconds if that's longer. From 02:00 to 04:00, that's 24 minutes.

### Reference nights and savings
On a booked night, the keeper holds every valve at full, as it does by day. From a minute before that night's `trim_from`, it's too late to book or cancel it. While a keeper can't read the bookings, it lowers and samples nothing.

That night, a zone is sampled only if every valve on its supply path was last read at full, within 0.1 m and `stale_seconds`, and no zone that its valve feeds is held for firefighting, or has been since the reading was taken. The night's report is marked "(reference night)".

    Water saved from 2026-07-10 to 2026-07-14, with flows in liters a second

    zone        nights  untrimmed  trimmed  change  cubic meters saved
    low            3/5       4.00     3.33  -16.8%               14.40
    mid            1/5       4.00     3.50  -12.5%                3.60
    high           2/5       2.00     1.62  -19.0%                5.04
    whole town     3/5      10.00     8.50  -15.0%               32.40

- A zone's row uses its own flow, which is its reported flow less those of the zones that name it in `fed_by`. That's unknown if one of those has another feeder, or if the zone is on a ring. It's also unknown unless it and they were all sampled in the very same minutes, which goes for reference nights too. In records from before the keeper noted which minutes it sampled, equal counts will do.
- The town's row uses the summed flows of the zones with no feeder, and is unknown if some zone's supply path has none of them. Either kind is also unknown if any flow in it is, or if it comes out below zero.
- Each row compares each ordinary night on which its flow is known with the latest reference night, 1 to 28 days earlier, on which it's known too. "nights" counts those, and "trimmed" and "untrimmed" are the means of their flows and their references'. Rows may use different nights, so the zones needn't add up to the town.
- **Only measured minutes are counted.** A night saves its reference's flow less its own, for the fewest minutes read that night among the zones in the row's flow. Nothing is estimated for the rest of the night, or for nights that weren't compared. A loss counts against the total.
- **A gap can hide a peak** in the town's row and in the daily report, and so look like a saving. Each flow there is the mean of whichever minutes its meter was read in.
- **Today's config gives the layout,** even for nights that were recorded under another.

A damaged record, from 28 days before FROM to UNTIL, stops `savings` as it does a report.

### config.json
Pressures are in meters of water, with up to two decimal places.

| Field | Meaning |
|-|-|
| `time_zone` | The town's, such as `Europe/London`. |
| `zones` | For each, its `name`, the zones that it's `fed_by` if any, the `minimum` at its gauge, and its valve's `lowest` and `full` settings. It may have a `settle_seconds` of its own, with the pace's limits. |
| `night` | Optional. Trimming begins at `trim_from` (23:00). Flows are measured from `flow_from` (02:00) to `flow_until` (04:00). Valves climb from `prepare_from` (05:00), to be `full_by` (06:00). |
| `pace` | Optional. A `step` (0.5) is taken only if it leaves a `margin` (2) above every minimum. The times are `poll_seconds` (10), `settle_seconds` (300), `stale_seconds` (90), a call's limit, `call_seconds` (10), and how long a valve may take to open, `open_seconds` (60). Each is above 0, and at most a day. |

A zone's *settling time* is its own `settle_seconds`, which may be shorter or longer than the pace's, or else the pace's. It's how long the zone's valve waits before a step down, after any move of its own and when the keeper starts. It also sets the length of the turns that the valve sits out for ignoring reductions.

    {"name": "harbor", "minimum": 20, "lowest": 25, "full": 40, "settle_seconds": 60}

Where zones share water, a gauge is trusted only once each move upstream has had the longest settling time on its way there. So **a valve steps no faster than the slowest zone that it feeds**, and a trunk above a zone of 900 seconds takes a step every 15 minutes or so. A quick zone below a slow one waits the slow one's time after a move up there, and its own time between its own steps. Zones on the trunk's other branches don't wait for the slow one, so they may spend their spare pressure before the trunk can.

### A gauge that's stuck
While a gauge shows the same pressure, to the centimeter, a step is judged by that pressure less how far the valves on its supply path have been read to come down, in all, since it first showed it. Raises go by the reading alone, and give nothing back. When that first holds back a step, the keeper logs this line, once until the gauge changes:

    gauge hill: may be stuck at 28.00 m

**This misses a broken gauge that wavers, and starts afresh at a restart.** It also holds back a sound gauge that's perfectly steady, as one may be below a valve that makes up for the steps upstream.

### The gateway
Every gauge and valve is reached through one gateway. It speaks JSON over HTTP, and should allow two connections for each zone, and a third for one whose restore for a fire is being tried. The keeper's safety relies on its keeping to this protocol.

| Call | Body | The gateway must |
|-|-|-|
| `GET /zones/NAME/gauge` | `{"pressure": 23.4, "age_seconds": 6, "flow": 4.1}` | Give the reading's true age. `flow` is the inlet's, in liters a second, and is optional. |
| `GET /zones/NAME/valve` | `{"setting": 45, "revision": 17}` | Give the `setting` that the valve really has, and not the one last ordered. Change `revision` at every command that it accepts from anyone, even one that moves nothing, and at a turn by hand. |
| `POST /zones/NAME/valve/lower` | `{"to": 44.5, "if_revision": 17, "expires_at": "2027-07-14T01:00:10Z"}` | Refuse it if the revision differs or that time has passed. So the two clocks have to agree. |
| `POST /zones/NAME/valve/raise` | `{"to": 50}` | Set the valve to the higher of `to` and its present setting. |

That's how a fire cancels a reduction that's already on its way: the restore changes the revision.

## Limits
**Setting up**
- A token needs an https address, unless the gateway is on the same machine.
- `fire` needs connections of its own, beyond the keeper's. Without them it says NOT CONFIRMED, even if the keeper has restored the valves.
- A large town needs enough open files for its connections. A limit of 1,024 can be too few for 600 zones.
- The keeper reopens a valve that it finds too low, so the gateway has to refuse commands for one that a crew has shut.
- The gateway needs a fallback of its own for a keeper's machine that dies, sleeps or hangs, or the valves stay trimmed until it runs again. Readings may not age while it sleeps. A log file on a disk that hangs stops the keeper too, so send the log to a pipe or a service manager.

**Changing files under a running keeper**
- Restart the keeper when you change config.json. While the file differs from the one that it started with, or can't be read, trimming goes on by the old one, but any firefighting request holds every zone. That ends if the file is changed back, so a feeder that only the changed file named can be trimmed again before the all-clear.
- Booking goes by config.json as it is now. So if you change the timetable without a restart, a night that the keeper has begun to trim could still be booked.
- A keeper goes by the saved/ that it started with. While that's missing or another folder has its place, the keeper logs that it can't read the requests and bookings, holds every zone, and records no flows. What's requested or booked meanwhile goes into the other folder, so make it again as you put the first one back.

**Trimming**
- Slow gauges, jammed quick valves and a slower branch can each leave a valve untrimmed for most or all of a night.
- A ring of 500 zones with mixed settling times can stall the keeper.
- The keeper sees a move when the revision changes, or the valve is read more than 0.1 m, either way, from where it stood at its last move. A smaller move with no new revision starts no settling period, and nor does one that's undone between two polls.

**The log**
- An outage of the gateway can cause a false NOT CONFIRMED, and hide a later jam of that valve.
- Nothing is logged for a street that's short with its valves at full, a gauge that gives only old readings, or a valve that's above full.

**Reports and savings**
- A fire on an ordinary night counts as a loss.
- A valve that was jammed low can spoil a reference night.
- If the keeper misses a morning's report, it doesn't write it on a later day. `report DATE` still prints it.
- Earlier versions of the program can't read today's records, and call them damaged.

## What's proved
`stet prove` proves the following for any layout of zones. The proofs cover one decision, one poll or one minute at a time, and go by the readings, requests and bookings that the keeper has by then. They don't say how soon anything happens, or that the gateway does as it's told.

**Lowering a valve**
- The keeper never lowers a valve while a zone that it feeds, however far downstream, is below its minimum or has no fresh reading. A reading that arrives late never makes a zone look better off than its newest one does.
- It lowers a valve by one step at most, and never below `lowest`. By the readings, every street that the valve feeds keeps its minimum and the margin, even if it loses the whole step.
- Those readings must have been taken after the supply path had settled from every move that the keeper made or saw. So one reading never pays for two steps.
- Within one run, it never lowers a valve twice in a settling period, or two valves that feed the same zone. That includes valves upstream and downstream of each other.
- If a gauge doesn't change, the trimming that has been counted against it is taken off its reading first. The counting is only tested.
- Nothing is lowered from `prepare_from` until `trim_from`, or unless the keeper has found that tonight isn't booked.
- The only reductions that are sent are those decided on in this way. Each carries the revision that was read and an expiry, so that the gateway can refuse it if it's out of date.

**Raising a valve**
- When the keeper reads a valve below full, it raises it if a zone that it feeds is below its minimum or has no fresh reading. If a zone is known to be short, a valve that can't be read is sent straight to full.
- A valve that's read behind the morning's climb is raised to catch up. From just before `full_by`, all day and on a booked night, any that's read below full or can't be read is sent to full.
- Those raises are sent to the gateway, except while the valve is already being sent to full for a fire.

**Fires**
- Once the keeper has found a firefighting request, it lowers no valve on that supply path, and sends any that it reads below full back to full. The hold ends only when it has looked in saved/ and found the request gone. That a request is saved where the keeper looks, and is found promptly, is only tested.
- If the keeper fails to read saved/, it never takes that to mean that there are no requests or bookings.
- `fire` exits with 0 only if it saved the request, and then had every valve on the supply path raised and read at full, within 0.1 m. It tries to save the request even if config.json can't be used, so long as it finds saved/.
- A valve is called restored only if the gateway accepted a raise to full and the valve was then read there. Otherwise `fire`, and a keeper that's stopping, say NOT CONFIRMED.

**Reports and savings**
- Only fresh readings are sampled, and each minute counts once at most. A night's flow is the mean of the minutes that were sampled, and is unknown if those are under four in five.
- The report shows an unknown flow as a dash. A change comes out as a saving only if both flows are known and the flow fell.
- A booking is made or canceled only if the clock has just shown more than a minute to that night's start.
- On a reference night, a zone is sampled only if its supply path was last read at full, and no firefighting request has held its valve since the gauge's reading was taken. That reading may still be from before the valves reached full.
- `savings` compares a night only with the latest usable reference of the 28 days before, and only if both flows are known. It counts no more minutes than were read, and its total is within 0.005 cubic meters of the exact sum.
- One zone's flow is taken off another's only if their records have the same minutes. The town's flow counts each zone that has no feeder once, and no other zone.

## What's only tested
- **Trimming.** Tests show that valves do get trimmed, upstream first and as far as they can be, apart from the cases under Limits. They also cover settling across a restart, that a valve waits no longer than it needs to, the turns that a jammed valve sits out, and that a stuck gauge pays for no more than it shows to spare.
- **Timing.** Tests show that polling goes on, that every valve is full by `full_by` and when the keeper stops, and that a valve whose steps up do nothing is sent to full. They show too that no valve is held up by another that's slow to open, a disk that hangs or a log that nobody reads.
- **Fires.** Tests show that a request cancels a reduction that's on its way, and that none follows once `fire` has exited with 0. They also cover trying a restore again, and keeping a hold through a restart, a lost saved/ or a changed config.json.
- **Nights.** Tests cover which night is tonight, summer time, that a booking reaches the keeper in time, and that a whole booked night passes untrimmed.
- **Reports.** Tests cover saving and loading the records, which nights each row uses, the means, the rounding and the layout. They show that one reading alone never gives a known flow over five minutes or more.
- **Input and output.** Reading config.json, the gateway's addresses, token and JSON, and the wording and number of the log's lines are only tested. The limits on the numbers in the config, the gateway's replies and the records are checked as each is read.

The tests run the real program against simulated towns, with lost and late calls, jammed valves, stuck gauges, crashes and a failing disk. The simulation checks each reduction from its own knowledge of the pipes. Scripts run the built program with 300 zones, with its log stalled, and with its files moved during a fire, and check a year's savings against a slow model. **The program hasn't met a real gateway.**

## Changing it
NOTES.md has the rules. A change has to pass `stet prove --thorough`, and then `stet test --thorough --scripts`.

| Where | What's there |
|-|-|
| src/main.stet, src/fire_command.stet | The commands. |
| src/control.stet, src/inlet.stet | The running keeper's tasks, and its calls to a valve. |
| src/keeper.stet, src/valve.stet | The decisions, and what's remembered of each valve. src/keeper_terms.stet has the terms of their claims. |
| src/pinned_folder.stet | The two ways to reach saved/, and when each is used. |
| src/scenarios/ | Tests of the whole program, with a file for each subject. Start with towns.tests. |
| test/ | Scripts that run the built program. |
