# Reviews

## 2027-01-08, at 0a415d8

**No bug was found.**

### What was tried

- **The simulation.** 300 herds were played to noon under random commands, with 20,063 milkings,
  3,189 walks and 1,634 stopped cleanings. At every tick the tank matched the log, a flagged cow's
  milking was bound for the drain, no cow was in two places, and no robot idled beside a line. Each
  flagged cow was followed by five minutes of washing before the next, and no other by a rinse.
- **The page, in Chromium.** Seven herds in a row got about 1,800 random presses, paused and at
  600×. Nothing panicked. At each noon, the log's rows added up to the tank and the drain, and the
  report agreed with the totals and the walks.
- **Doing it twice.** A double click on Fetch, Call off, Start over or the last Skip counted once,
  and so did a held Enter on Stop cleaning.
- **Changing and replacing things.** Declining to clear a flag by keyboard kept it. Starting over
  while the clock ran reset the gate. A filter on the milk log outlasts a start over, and says so.
- **The rest.** The Herd table's search and sorting, the ticket's case 8, and pictures at 1440 and
  390 pixels wide. No other browser and no touch screen was tried.

### For the owner to decide

None of these breaks a rule in README.md.

1. **Should a half-milked cow wait at a full line, as a fetched one does?** On the first herd, break
   both robots at 05:00, and at 06:30 fetch Ymkje 73, Tetje 19, Bertha 39 and Trijntje 108. Antje
   112, whose milking the breakdown ended, finds all twelve places taken at 07:10, and is sent away
   eight times by noon. The spec readmits her "without the usual wait", and README.md excepts this.
2. **Should stopping a cleaning be able to cost a rinse?** Flag Zwaantje 74 at 05:00, press "Clean
   now" on robot 2, and stop it at 05:09, after four minutes. The robot rinses until 05:14, where a
   stop at 05:10 would free it at once. The ticket says "straight back to milking", but the spec
   requires the rinse. The button gives no hint of it.
3. **Should a double click on "Fetch a round" count as one press?** At 05:00 it starts two rounds,
   of six cows in all, and the second has to be called off a cow at a time. You asked that two
   presses give two rounds, but a double click counts once on Fetch and on the robots' buttons.

### What README.md calls proved

Each sentence was read against its claims. In a copy, these three slips left all 134 claims proved,
though tests caught each. README.md now says that those parts are only tested.

- A cleaning never ends by itself.
- A cow who comes by herself goes to the front of the line, so everyone else moves back.
- A walk that the gate refused is credited with her next milking.
