# Reviews

## 2027-01-06, at 2f90c2f
**No bug was found.**

### What was tried
- 4,000 random scripts on up to 15 valves, mixing `like`, starts, reused numbers, cuts, outages,
  crashes, torn writes, repeats, up to 60% loss and delays of up to 5 minutes. After every command, a
  separate model checked the load's message, the map, who waters and how many are behind. It agreed
  throughout, and every farm settled and went quiet.
- The 16 examples, the ticket's 7 cases and README.md's sample.
- Edges: the last day and minute, the largest number, reach and seed, reach 0, 100% loss or tears,
  crashes every 1 ms, a year's outage, and badly written times, `like` and `from`.
- Input that's empty, or has CR LF, a byte-order mark, tabs, bad UTF-8 or a command in a comment. A
  script through a link or a pipe, the program piped into itself, and output that can't be written.
- Each limit: 1,000,000 valves (7 s, 1 GB), 4,472 that all hear each other (a minute), and 5,000 valves
  with 5,000 waterings (10 s, 1.8 GB). Also a line of 20,000 valves, a schedule of 25,000 pieces, and
  a year of daily copies.

### For the owner to decide
Each of these was seen, and follows README.md or NOTES.md, but could hurt a user. The worst is first.
In the scripts, `;` stands for a new line.

1. **Trying a refused load again stops all watering.**
   `farm 2 1; water 1-2 00:00 1h; load 1 at 1; settle 1h; off 1; water 1-2 00:00 2h; load 2 at 1;
   on 1; load 2 at 1; settle 1h; show`.
   The refusal uses up the `water` line, so the second try loads an empty schedule, and both valves
   close. It prints `loads schedule 2 (1 piece)`, just as it would with up to eight waterings. Should
   an empty load say that it's empty?
2. **A replaced schedule can run on the whole farm, even with no fault.**
   `farm 6 1; water 1-6 00:00 1h; load 2 at 1 from day 2 00:00; run 23h59m57s;
   load 3 at 1 from day 9 00:00; run 62s; show`.
   Every valve shows `2>3*`, and will water by 2 for a week, since 3 hadn't reached the far end at
   midnight. README.md warns of this only for a valve that's cut off or has no power.
3. **"Settled" doesn't mean that the newest schedule got out.**
   `farm 3 1; water 1-3 00:00 1h; load 1 at 1; off 1; settle 1h; show` prints `settled in 0s` and
   `0 valves are behind`, and exits with 0. Only the map, `(1)  0   0`, shows that nobody got it.
4. **A copy with two waterings can be too large** (the open question in NOTES.md).
   `farm 100 100; water 1 06:00 1m; load 2 at 1; water 1-2500 06:00 1m; load 2 at 1; water 2 06:00 1m;
   load 3 at 1 like 2` exits with 2 at line 7. With schedule 3 typed out, it runs.
5. **Holders that come and go by turns hold up the newest schedule.** A valve stood between holders of
   schedules 2 and 1, each of 225 pieces. They were on by turns for 5 s, with 20 s between. On three
   seeds it took 34 to 140 visits to get 2, against 3 without the older holder.
6. **Some scripts are much heavier than README.md's figures suggest.**
   `farm 100 50; water 1-5000 06:00 30m; load 1 at 1; settle 1d; crashes every 2h; run 7d` takes about
   3 minutes, against 11 s with eight waterings or with no crashes. It isn't counted as a bug, since
   it's at the limit, and README.md has the whole schedule checked at each of its 416,000 restarts.
   Five such schedules in turn, two with a later start and then three without, take 5.5 GB.

### What's called proved
These slips were made in scratch copies, and `stet prove` still passed. So README.md now lists those
jobs as outside the proofs. The committed code has none of these slips.
- A valve takes an announcement with another waiting schedule for its own version.
- A valve never announces once its round is above 1 s.
- A crash loses the flash that has the waiting schedule.
- A valve waters by the waiting schedule.
- The simulator drops waterings as it hands a load to a valve.
- A request names no pieces.
