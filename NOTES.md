# Notes

## Open questions about the spec
- **May a valve keep quiet for ever?** The spec says that a valve keeps quiet if enough neighbors
  have just said the same thing, and also that every valve with a path must get the newest schedule.
  These clash when two valves are the only bridge between two fields, and each is hushed by its own
  side in every round. The second rule wins: after seven quiet rounds in a row, a valve speaks.
- **What if one number is loaded twice, with different contents, at two valves?** The spec is
  silent. The two are never mixed, and the whole farm ends up on the same one. A digest picks which,
  so it may not be the one that was loaded last.

## Rules that must always hold
1. No valve waters by a schedule that has only partly arrived, or by pieces of different schedules.
2. A valve never goes back to an older schedule.
3. A crash never costs a valve its schedule, even if it comes in the middle of saving a new one.
4. Every valve with a radio path to the newest schedule ends up holding it, even after a long outage.
5. Once the valves agree, the chatter dies down.
6. A valve that hears a different version speaks up quickly again.
