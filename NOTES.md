# Notes

## Open questions about the spec
None.

## Rules that must always hold
1. No valve waters by a schedule that has only partly arrived, or by pieces of different schedules.
2. A valve never goes back to an older schedule.
3. Neither a crash nor a partly arrived schedule costs a valve the one that it runs or the one that
   waits, even if the crash comes in the middle of saving a new one.
4. Every valve with a radio path to the newest schedule ends up holding it, even after a long outage.
   Valves with a path to each other end up running the same schedule, with the same one waiting.
5. Once the valves agree, the chatter dies down, even while a schedule waits.
6. A valve that hears a different version speaks up quickly again.
7. In one run, a schedule number stands for one list of waterings and one start, at every valve.
8. A script beyond a limit is refused before anything is simulated.
9. No valve waters by a schedule before its start, and a valve that has it waiting changes over
   exactly at that start.
10. A schedule loaded with `like` spreads and waters just as if it had been typed out, and the one
    that it was copied from doesn't change.
11. The farmer is told whenever a load is empty, or drops the schedule waiting at that valve, and
    whenever a farm settles with valves left out.
12. Neither a start nor a restart costs a valve good pieces that it would otherwise have kept,
    except as the other rules say.

## Other rules
- A valve starts with schedule 0, which waters nothing.
- A valve speaks after seven quiet rounds in a row, even if enough neighbors have just said the same
  thing. Otherwise two valves that are the only bridge between two fields could be hushed for ever.
- A valve stops asking after 20 unanswered requests, until it hears a holder again. The count goes
  on through restarts, and a power cut never spoils it.
- An older schedule may overwrite saved pieces of the newest, once its holder has gone silent for
  those 20 requests. So holders of two long schedules that come and go by turns undo each other's
  work.
- A load at a valve may overwrite its saved pieces.
- A schedule that has started and one that's still to start are saved apart. If one for later needs
  room that two started ones have, one that began to arrive before its start gives way, or else the
  older.
- A valve fetches one schedule at a time. One whose start has come goes first, whatever its number.
  If it interrupts one for later, that one goes on afterwards, with the rest of its 20 requests.
- A schedule's saved pieces still count when its own start comes. But if the waiting schedule starts
  while its replacement is arriving ahead of time, the replacement is fetched afresh.
- A start sets off no chatter: valves that agreed before it still agree.
- A waiting schedule that was replaced or dropped doesn't start at that valve, even after a crash.
- A valve that never stays up for half a second announces nothing. It does go on with a fetch that
  it had begun: a request that fell due while it had no power goes out as it restarts.
- A load restarts a valve that has crashed, even if it's then refused, and even if that's because its
  `like` names no schedule. A load is never torn.
- A load that's refused still takes the waterings before it, so the next `load` doesn't get them.
- A schedule only counts as reachable while some valve holds all of it. If its last holder dies
  halfway, the others settle on the newest one that they can get.
- A path may lead through a valve that has crashed, but not through one that's off.
- A valve without power holds the schedules that it would restart with now, even if it saved the
  last piece just as the power failed.
- A new time in `crashes every` starts the wait afresh for each valve that's up, and a new `downtime`
  for each one that has crashed. No other setting moves a crash or a restart.
- Links work both ways, and the radio never alters a message. One that's on its way when its link is
  cut still arrives.
- The simulation starts at midnight, and valves know the day and the time even after a crash. A
  valve without power doesn't water. One that switches schedules follows the new one at once.
- The simulated clock runs for 10,000 years. The whole of a `settle`'s limit counts towards that.
- A schedule counts towards the limit on waterings even if its load would be refused, or never comes.
- The waterings that `like` copies count towards that limit, and pass it at the `load` line.
- A later `like` doesn't count a load whose own `like` shows that it can bring no new schedule: one
  that names its own number, or a number for which no earlier load counts.
- A `farm` line with too many valves is too large however many digits it has. A `reach` above
  4,294,967,295 is a badly written line.
