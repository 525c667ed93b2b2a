# Notes

## Open questions
- **How are gauges and valves reached?** SPEC.md doesn't say. The keeper speaks a small HTTP protocol of its own to one gateway, which README.md gives. Rules 2 to 4 rely on the gateway keeping to it.
- **May pressure be trimmed by day?** Taken as no: valves are at their full setting from the morning until the next night.
- **Who else moves the valves?** Taken as nobody, except to open one further. The keeper reopens a valve that it finds too low, so the gateway has to refuse commands for one that a crew has shut.
- **What if the keeper's machine dies at night?** The valves stay trimmed until it runs again. The gateway should have a fallback of its own for that.

## Rules that must always hold
A valve *feeds* its own zone and every zone downstream of that, however far. A zone's *supply path* is all the valves that feed it.

1. No valve is lowered while a zone it feeds is below its minimum or has stale readings.
2. Upstream and downstream valves are never lowered in the same settling period.
3. A firefighting request cancels every pending reduction on its supply path, and that path goes back to full pressure at once and stays there until the all-clear.
4. The keeper's own step never takes the highest street below its minimum: a valve goes down one small step at a time, and only when settled readings show that much to spare.
5. Everyone has full pressure for the morning demand.
6. The report never passes off missing readings as a saving.
