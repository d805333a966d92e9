# Reviews

The owner has since answered all seven questions below, and README.md has the rules that now hold.

## 2027-01-08, at 0a415d8

**No bug was found.**

### What was tried

- **The simulation.** 300 herds were played to noon under random commands, with 20,063 milkings,
  3,189 walks and 1,634 stopped cleanings. At every tick the tank matched the log, a flagged cow's
  milking was bound for the drain, no cow was in two places, and no robot idled beside a line. Each
  flagged cow was followed by five minutes of washing before the next, and no other by a rinse.
- **The page, in Chromium.** Seven herds in a row got about 1,800 random presses, paused and at
  600×. Nothing panicked. At each noon, the log's rows added up to the tank and the drain, and the
  report agreed with the totals and the walks.
- **Doing it twice.** A double click on Fetch, Call off, Start over or the last Skip counted once,
  and so did a held Enter on Stop cleaning.
- **Changing and replacing things.** Declining to clear a flag by keyboard kept it. Starting over
  while the clock ran reset the gate. A filter on the milk log outlasts a start over, and says so.
- **The rest.** The Herd table's search and sorting, the ticket's case 8, and pictures at 1440 and
  390 pixels wide. No other browser and no touch screen was tried.

### For the owner to decide

None of these breaks a rule in README.md.

1. **Should a half-milked cow wait at a full line, as a fetched one does?** On the first herd, break
   both robots at 05:00, and at 06:30 fetch Ymkje 73, Tetje 19, Bertha 39 and Trijntje 108. Antje
   112, whose milking the breakdown ended, finds all twelve places taken at 07:10, and is sent away
   eight times by noon. The spec readmits her "without the usual wait", and README.md excepts this.
2. **Should stopping a cleaning be able to cost a rinse?** Flag Zwaantje 74 at 05:00, press "Clean
   now" on robot 2, and stop it at 05:09, after four minutes. The robot rinses until 05:14, where a
   stop at 05:10 would free it at once. The ticket says "straight back to milking", but the spec
   requires the rinse. The button gives no hint of it.
3. **Should a double click on "Fetch a round" count as one press?** At 05:00 it starts two rounds,
   of six cows in all, and the second has to be called off a cow at a time. You asked that two
   presses give two rounds, but a double click counts once on Fetch and on the robots' buttons.

### What README.md calls proved

Each sentence was read against its claims. In a copy, these three slips left all 134 claims proved,
though tests caught each. README.md now says that those parts are only tested.

- A cleaning never ends by itself.
- A cow who comes by herself goes to the front of the line, so everyone else moves back.
- A walk that the gate refused is credited with her next milking.

## 2027-01-08, a second look, at ac9c501

**No bug was found.** This review looked where the one above didn't, again only in Chromium.

### What was tried

- **Touch and other screens.** Taps and double taps on an emulated phone, on the cows, the fetch
  list, the walks, the card, the robots' buttons and the report. Dark mode, and pictures at 1280 by
  620, 1100 by 700, 844 by 390 and 320 by 568.
- **The walks' verdicts.** On 40 herds, 1,449 walks were each compared with the same morning really
  played without that walk. With working robots, every time that could be seen by noon agreed.
- **The largest mornings.** With 102 cows fetched at once, no press took over 0.1 s, and the clock
  kept up at 600×. With all 120 flagged at 11:30, the warning's liters were the tank's, and the tank
  got no more.
- **The released build.** A morning left alone, whether skipped or played, matched the report's
  morning in bed. A page that stalled for five seconds at 600× didn't leap ahead.
- **The keyboard and the tables.** A held Enter on Break, Skip, Fetch and Start over counted once.
  The focus found its way back from a card after a zoom, a renumbered round and a log that had moved
  on. The Herd table was searched at 600×, and the morning started over from the log's last page.

### For the owner to decide

Each is on the first herd.

1. **Should a walk count against you if she set off by herself and was never milked?** At 05:00,
   break both robots, press "Fetch a round", fetch Marijke 13 from the whole list, and skip to noon.
   None of the five is milked. Round 1's cows count neither way, but Marijke's walk is "Not worth
   it", though her round never began, and the goal says "0 of 1 worth the walk". README.md says that
   a walk counts neither way if her milking "hasn't ended by noon", and gives no exception. Counting
   it looks deliberate, so either the count or that sentence should change.
2. **Should a walk be judged as if a broken robot had been repaired?** Break robot 1 at 05:00, leave
   it, and fetch Antje 112 at 06:00. She's milked out at 06:16, and the page says "Milked 1 h 29
   sooner" and "Not worth it". Without the walk she's milked out at 08:41, so it really gained 2 h 25.
   Over 40 herds, at least 49 of 364 such walks lost their credit this way. README.md gives the rule,
   but the page doesn't mention it.
3. **Should a double click on the timeline's + count as one press?** It plans the cleaning and
   cancels it again, as a double tap does. This goes with question 3 above.
4. **May a card cover the clock's buttons on a phone held sideways?** At 844 by 390, with the page
   at its top, "Skip 30 min" can't be reached until the card is closed or the page is scrolled.
