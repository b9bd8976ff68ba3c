# Reviews

## 2027-01-06, at 2f90c2f
**No bug was found.**

### What was tried
- 4,000 random scripts on up to 15 valves, mixing `like`, starts, reused numbers, cuts, outages,
  crashes, torn writes, repeats, up to 60% loss and delays of up to 5 minutes. After every command, a
  separate model checked the load's message, the map, who waters and how many are behind. It agreed
  throughout, and every farm settled and went quiet.
- The 16 examples, the ticket's 7 cases and README.md's sample.
- Edges: the last day and minute, the largest number, reach and seed, reach 0, 100% loss or tears,
  crashes every 1 ms, a year's outage, and badly written times, `like` and `from`.
- Input that's empty, or has CR LF, a byte-order mark, tabs, bad UTF-8 or a command in a comment. A
  script through a link or a pipe, the program piped into itself, and output that can't be written.
- Each limit: 1,000,000 valves (7 s, 1 GB), 4,472 that all hear each other (a minute), and 5,000 valves
  with 5,000 waterings (10 s, 1.8 GB). Also a line of 20,000 valves, a schedule of 25,000 pieces, and
  a year of daily copies.

### For the owner to decide
Each of these was seen, and follows README.md or NOTES.md, but could hurt a user. The worst is first.
In the scripts, `;` stands for a new line.

1. **Trying a refused load again stops all watering.**
   `farm 2 1; water 1-2 00:00 1h; load 1 at 1; settle 1h; off 1; water 1-2 00:00 2h; load 2 at 1;
   on 1; load 2 at 1; settle 1h; show`.
   The refusal uses up the `water` line, so the second try loads an empty schedule, and both valves
   close. It prints `loads schedule 2 (1 piece)`, just as it would with up to eight waterings. Should
   an empty load say that it's empty?
2. **A replaced schedule can run on the whole farm, even with no fault.**
   `farm 6 1; water 1-6 00:00 1h; load 2 at 1 from day 2 00:00; run 23h59m57s;
   load 3 at 1 from day 9 00:00; run 62s; show`.
   Every valve shows `2>3*`, and will water by 2 for a week, since 3 hadn't reached the far end at
   midnight. README.md warns of this only for a valve that's cut off or has no power.
3. **"Settled" doesn't mean that the newest schedule got out.**
   `farm 3 1; water 1-3 00:00 1h; load 1 at 1; off 1; settle 1h; show` prints `settled in 0s` and
   `0 valves are behind`, and exits with 0. Only the map, `(1)  0   0`, shows that nobody got it.
4. **A copy with two waterings can be too large** (the open question in NOTES.md).
   `farm 100 100; water 1 06:00 1m; load 2 at 1; water 1-2500 06:00 1m; load 2 at 1; water 2 06:00 1m;
   load 3 at 1 like 2` exits with 2 at line 7. With schedule 3 typed out, it runs.
5. **Holders that come and go by turns hold up the newest schedule.** A valve stood between holders of
   schedules 2 and 1, each of 225 pieces. They were on by turns for 5 s, with 20 s between. On three
   seeds it took 34 to 140 visits to get 2, against 3 without the older holder.
6. **Some scripts are much heavier than README.md's figures suggest.**
   `farm 100 50; water 1-5000 06:00 30m; load 1 at 1; settle 1d; crashes every 2h; run 7d` takes about
   3 minutes, against 11 s with eight waterings or with no crashes. It isn't counted as a bug, since
   it's at the limit, and README.md has the whole schedule checked at each of its 416,000 restarts.
   Five such schedules in turn, two with a later start and then three without, take 5.5 GB.

### What's called proved
These slips were made in scratch copies, and `stet prove` still passed. So README.md now lists those
jobs as outside the proofs. The committed code has none of these slips.
- A valve takes an announcement with another waiting schedule for its own version.
- A valve never announces once its round is above 1 s.
- A crash loses the flash that has the waiting schedule.
- A valve waters by the waiting schedule.
- The simulator drops waterings as it hands a load to a valve.
- A request names no pieces.

## 2027-01-06, second review, at a776466
**Two small bugs were found.** In each, a valve loses saved pieces in a case that NOTES.md rules out,
and has to fetch them again. That costs time and chatter, but the farm still settles. In the scripts,
`;` stands for a new line, and the seed is 1 unless another is given.

### Bugs
1. **A schedule for later wipes out the saved pieces of an urgent one, if a start came between them.**
   - Input: `farm 800 1; off 3-800; load 2 at 2 from day 1 00:01; water 1-800 06:00 30m; load 5 at 1;
     run 6s; off 1; run 2m; on 3; load 10 at 3 like 5 from day 10 00:00; run 6s; off 3; run 1m; on 1;
     settle 1h`.
   - Right answer: the `settle` sends 4 pieces. Valve 2 had saved 96 of schedule 5's 100, and NOTES.md
     says, "One that's first heard of after its start and one that's still to start are saved apart."
     Its exception for a replacement that's "arriving ahead of time" doesn't cover 5, which has no `from`.
   - What it did: `settled in 6s: 10 announcements, 6 requests, 95 pieces`. If schedule 2 starts on
     day 9 instead, it does send 4.
2. **After a restart, an older schedule overwrites the newest one's pieces at once.**
   - Input: `farm 800 1; off 3-800; water 1-800 06:00 30m; load 2 at 1; run 6s; off 1; on 3;
     water 1-800 18:00 30m; load 1 at 3; off 2; on 2; run 3s; off 3; on 1; settle 1h`.
   - Right answer: the `settle` sends 4 pieces. Valve 2 had saved 96 of schedule 2's 100. NOTES.md lets
     an older one overwrite them "once its holder has gone silent for those 20 requests", and this
     holder was away for 3 s, in which 3 requests were sent in all.
   - What it did: `settled in 4s: 7 announcements, 4 requests, 38 pieces`. Without `off 2; on 2`, it
     does send 4.
   - It also happens with the newest's holder on throughout: in 1 of 237 runs on a clear radio, and 21
     at 30% loss. At `tears 20%` and `loss 50%`, three valves in a line took about twice as long to
     get 128 pieces when the far one held an older schedule.

### For the owner to decide
These were seen too, and aren't in the first review. The worst is first.

1. **A start at midnight waters the tail of a watering that never began.**
   `farm 1 1; water 1 22:00 2h; load 1 at 1; water 1 23:30 2h; load 2 at 1 from day 2 00:00;
   run 1d1h29m; show` shows `2*`. Moving a 2-hour watering gives 3.5 hours that night. NOTES.md does
   say that the new schedule is followed at once.
2. **A pause for rain can't be planned ahead along with its end.**
   `farm 2 1; water 1-2 00:00 1h; load 2 at 1; load 3 at 1 from day 2 00:00;
   load 4 at 1 like 2 from day 4 00:00; run 1d; show` shows `2>4*`, so the farm waters through the
   pause. That follows README.md, but the load doesn't say that it replaced 3. Nor does a load for
   today say that it dropped a lower waiting one. Should they?
3. **A mended link can go unnoticed for two hours.** Two quiet fields, each of ten valves that all hear
   each other, were joined by one `link`. Over 200 seeds, the newer schedule took about 20 minutes to
   cross at the median, and 2h04m at worst. So `settle 1h` can fail on a clear radio.
4. **Loading a lower number wipes out the saved pieces of a higher one.**
   `farm 800 1; off 3-800; water 1-800 06:00 30m; load 2 at 1; run 6s; water 1-800 18:00 30m;
   load 1 at 2; settle 1h` sends all 100 pieces again, against 4. NOTES.md doesn't cover a load.
5. **Long delays multiply the chatter.** With 256 pieces on `farm 32 32 reach 2`, a spread sends 88,000
   pieces as it is, 569,000 at `delay 5s`, and 4.5 million at `delay 1m`. Two such spreads take 1 s, 7 s
   and 132 s to simulate, and 87 s at `tears 20%`. README.md warns of neither setting.

### What was tried
- 1,500 random scripts on 2 to 6 live valves, with up to eight schedules of 7 to 150 pieces, starts
  at the next minute or two, outages, crashes, tears, loss and delay. Every farm settled, agreed, held
  the highest number loaded and went quiet. Each ended the same with every `run` cut in two by a `show`.
- Counting the pieces that are sent again after a restart, a load or a start, which found both bugs.
- Dense farms with long delays or many tears, 50,000 loads, and a ten-year `settle` that can't succeed.
- 31 ways to write a time, odd numbers and ranges, lone CRs, and odd command lines.

What README.md calls proved wasn't checked again, as the issue said to skip that.
