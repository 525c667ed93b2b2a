# Water Pressure Night Keeper

Leaking pipes lose less at lower pressure. Each night the keeper polls the gauge at every zone's weakest point, and lowers the inlet valves in small steps, upstream first, while there's pressure to spare. It raises them if a zone runs short or its gauge goes quiet, and climbs back to full for the morning. A firefighting request restores pressure at once, and a daily report compares night flows.

To build it, and watch a pretend town's night go by in half a minute:

    stet build
    python3 demo/play.py tmp/main

## Running it
A town is a folder with a config.json, such as demo/. The program keeps its own files in saved/ there.

    tmp/main --town demo check

| Command | What it does |
|-|-|
| `check` | Checks the config, and lists each zone's supply path. |
| `run` | Keeps the pressure until it's stopped, and then restores every valve. It logs to standard error, and writes saved/reports/DATE.txt each morning. |
| `fire ZONE` | Restores the zone's supply path, even if no keeper is running, and holds it at full pressure. |
| `all-clear ZONE` | Ends that request. |
| `report [DATE]` | Prints the report on the night that ends on DATE, such as 2027-07-14, or on the latest. |

`run` and `fire` need the gateway's address in `GATEWAY_URL`, and send `GATEWAY_TOKEN` as a bearer token if it's set. A command exits with 1 if it couldn't do all of its work, as when a restore wasn't confirmed, and with 2 if it couldn't start.

### config.json
Pressures are in meters of water, with up to two decimal places.

| Field | Meaning |
|-|-|
| `time_zone` | The town's, such as `Europe/London`. |
| `zones` | For each, its `name`, the zones that it's `fed_by` if any, the `minimum` at its gauge, and its valve's `lowest` and `full` settings. |
| `night` | Optional. Trimming begins at `trim_from` (23:00). Flows are measured from `flow_from` (02:00) to `flow_until` (04:00). Valves climb from `prepare_from` (05:00), to be `full_by` (06:00). |
| `pace` | Optional. A `step` (0.5) is taken only if it leaves a `margin` (2) above every minimum. The times are `poll_seconds` (10), `settle_seconds` (300), `stale_seconds` (90), and a call's limit, `call_seconds` (10). |

### The gateway
It speaks JSON over HTTP, and should allow two connections for each zone.

| Call | Body | The gateway must |
|-|-|-|
| `GET /zones/NAME/gauge` | `{"pressure": 23.4, "age_seconds": 6, "flow": 4.1}` | Give the reading's true age. `flow` is the inlet's, in liters a second, and is optional. |
| `GET /zones/NAME/valve` | `{"setting": 45, "revision": 17}` | Change `revision` at every command that it accepts from anyone, even one that moves nothing. |
| `POST /zones/NAME/valve/lower` | `{"to": 44.5, "if_revision": 17, "expires_at": "2027-07-14T01:00:10Z"}` | Refuse it if the revision differs or that time has passed. So the two clocks have to agree. |
| `POST /zones/NAME/valve/raise` | `{"to": 50}` | Set the valve to the higher of `to` and its present setting. |

That's how a fire cancels a reduction that's already on its way: the restore changes the revision.

## What's proved
These hold of every decision, for the readings, requests and time that the keeper has when it decides. The call that lowers a valve is made only with the valve and setting that were just decided on.
- No valve is lowered while a zone it feeds, however far downstream, is below its minimum or has a stale reading or none.
- Upstream and downstream reductions are ordered at least a settling period plus `call_seconds` apart within a run, and so are one valve's.
- A new firefighting request marks every valve on its supply path to be restored. While it's open, none of them is lowered, and any that's read below full is sent to full.
- A reduction is at most one step, stops at `lowest`, and leaves each zone that it feeds its minimum, even if the zone loses the whole step.
- If a zone is below its minimum, any valve on its supply path that's read below full is raised.
- From `full_by` to `trim_from`, nothing is lowered, and any valve that's read below full is sent to full.

In the report's arithmetic, a night's flow is the mean of just the minutes that were read, and is unknown if those are under four in five. A change comes out as a saving only if both flows are known and the flow fell.

## What's only tested
Everything else is tested against a simulated town, with lost and late calls, crashes and a failing disk, and on the built program with 300 zones. That includes that valves do get trimmed, and in what order; the margin; waiting for readings taken after settling; settling across a restart; noticing a request, dropping the call under way and sending the restores; the morning's climb; reading the gateway's replies; and sampling, saving and laying out the flows. It hasn't met a real gateway. NOTES.md has the open questions.
