# Notes

## Rules that must always hold
1. No valve waters by a schedule that has only partly arrived, or by pieces of different schedules.
2. A valve never goes back to an older schedule.
3. Neither a crash nor a partly arrived schedule costs a valve the one that it runs or the one that
   waits, even if the crash comes in the middle of saving a new one.
4. Every valve with a radio path to the newest schedule ends up holding it, even after a long outage.
   Valves with a path to each other end up running the same schedule, with the same one waiting.
5. Once the valves agree, the chatter dies down, even while a schedule waits.
6. A valve that hears a different version speaks up quickly again.
7. In one run, a schedule number stands for one list of waterings and one start, at every valve.
8. A script beyond a limit is refused before anything is simulated.
9. No valve waters by a schedule before its start, and a valve that has it waiting changes over
   exactly at that start.
10. A schedule loaded with `like` spreads and waters just as if it had been typed out, and the one
    that it was copied from doesn't change.
11. The farmer is told whenever a load is empty, or drops the schedule waiting at that valve, and
    whenever a farm settles with valves left out.
12. Neither a start nor a restart costs a valve good pieces that it would otherwise have kept,
    except as "Saved pieces" says below.

## Other rules

### Valves
- **The first schedule.** A valve starts with schedule 0, which waters nothing.
- **Starts.** A start sets off no chatter: valves that agreed before it still agree. A waiting
  schedule that was replaced or dropped doesn't start at that valve, even after a crash.
- **The order of fetching.** A valve fetches one schedule at a time. One whose start has come goes
  first, whatever its number. If it interrupts one for later, that one goes on afterwards.
- **The 20 requests.** A valve stops asking after 20 unanswered requests, until it hears a holder
  again. The count goes on through an interruption or a restart, and a power cut never spoils it.
- **Restarts.** A request that fell due while a valve had no power goes out as it restarts. So a valve
  that never stays up for half a second goes on with a fetch, though it announces nothing.
- **Saved pieces.** A schedule that has started and one that's still to start are saved apart, and a
  schedule's pieces still count when its own start comes. Good pieces may be lost in these ways:
  - An older schedule may overwrite those of the newest, once its holder has been silent for the 20
    requests. So holders of two long schedules that come and go by turns undo each other's work.
  - A load at the valve may overwrite them.
  - If a schedule for later needs room that two started ones have, one of those gives way. It's the
    one that began to arrive before its start, or else the older.
  - If the waiting schedule starts while its replacement is arriving ahead of time, the replacement
    is fetched afresh.

### The simulator
- **The clock.** It starts at midnight and runs for 10,000 years, and the whole of a `settle`'s limit
  counts towards that. Valves know the day and the time, even after a crash.
- **The radio.** Links work both ways, and the radio never alters a message. One that's on its way
  when its link is cut still arrives.
- **Paths.** A path may lead through a valve that has crashed, but not through one that's off. A
  schedule only counts as reachable while some valve holds all of it. If its last holder dies
  halfway, the others settle on the newest one that they can get.
- **No power.** A valve without power doesn't water. It holds the schedules that it would restart with
  now, even if it saved the last piece just as the power failed.
- **Crashes.** A new time in `crashes every` starts the wait afresh for each valve that's up, and a
  new `downtime` for each one that has crashed. No other setting moves a crash or a restart.
- **Tears.** The simulator tears only a piece's own write. It never tears a load, or the move of
  saved pieces that makes room for another.

### Scripts
- **Refused loads.** Whatever the reason for refusing it, a load restarts a valve that has crashed, as
  one that's taken does. It also takes the waterings before it, so the next `load` doesn't get them.
- **The limit on waterings.** A schedule counts towards it even if its load would be refused, or never
  comes. The waterings that `like` copies pass the limit at the `load` line. A later `like` doesn't
  count a load whose own `like` shows that it can bring no new schedule: one that names its own
  number, or a number for which no earlier load counts.
- **Huge numbers.** A `farm` line with too many valves is too large however many digits it has. A
  `reach` above 4,294,967,295 is a badly written line.
