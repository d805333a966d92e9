# Milking Robot Morning

A dairy console for one morning on a Frisian farm. 120 cows visit two milking robots when they feel
like it, and you learn which few are worth walking out to fetch.

It's a web page with no server, written in Stet. Stet's pages are experimental, and this one has
been tried only in Chromium.

    stet run --watch    # serves it at http://127.0.0.1:8080, and needs Node 22.15 or later
    stet test           # runs the tests
    stet prove          # proves the claims

## How to use it

Press **Play**. By noon, try to have at most five cows overdue, both robots cleaned, and two in
three of your walks worthwhile.

- **Fetch** a cow from the ranked list. The page plays a copy of the morning without that walk, and
  later tells you how much sooner she was milked out. Two hours makes it worth the walk.
- **Press any cow** or her name to see her record, fetch her, or flag her milk to be discarded.
- Under **Robots**, plan cleanings on the timeline, and break or repair a robot.
- Under **Gate settings**, move the limits and see who would be admitted.
- **Herd** and **Milk log** list every cow and every milking.

At noon, a report compares your morning with the same one left alone. Nothing is saved, so a reload
starts again with the first herd. The cows' habits and yields are made up to be plausible.

## Questions for the owner

The brief doesn't settle these. Each says what the page does today, and then the alternative.

1. **Should a flag reach beyond the milking that's under way?** Clearing one takes effect at once,
   with no question asked, so the next milking of a cow on antibiotics goes to the tank. And
   flagging a cow says nothing of her milk that's already there. The page could ask, and warn.
2. **May a half-milked cow be pushed out?** A timid one can be, unless you fetched her, and about
   one in eleven of those who come back is. She returns to the top of the fetch list. She could be
   protected as a fetched cow is.
3. **Should a cow wait in line without limit?** If both robots stay broken she stands there until
   noon, and fetched cows can pass her for over an hour. She's on no list meanwhile. She could give
   up, or the page could warn you.
4. **Should the list name the overdue cows that your settings shut out?** It only counts them, and
   they can't be fetched. That can last until 16 hours after their milking.
5. **Should a walk be judged against what you did afterward?** It's judged by the plans that stood
   when you asked. So planning many cleanings, fetching and then canceling them makes a poor walk
   look good. The page could replay your whole morning without that walk.
6. **Should a morning outlast a reload?** It's lost without warning. It could be saved.
7. **Should one cleaning cover another that falls due during it?** Both run, and a cleaning can't
   be canceled once it's due.

## The rules, and how they're checked

These are proved, for every herd and every order of events. Each says where its proof stops.

- **Flagged milk never reaches the tank.** If a cow is flagged at any moment of her milking, all of
  that milking goes to the drain, even if the flag is cleared or the robot breaks first. The
  simulation never changes a flag by itself.
- **The robot rinses before the next cow.** Between a flagged milking and any later one, that robot
  has washed for at least five unbroken minutes. Each tick and command tells the robots the barn's
  own time.
- **A cow whose milking failed partway is readmitted without the wait.** A kick or a breakdown that
  ends a milking early marks her as unfinished until one succeeds. The gate then admits her under
  any settings, and she joins the line unless all twelve places are taken. That she walks back to
  the gate is only tested.
- **No other cow skips the wait.** Once the herd has been made up, only the end of her own milking
  can mark a cow as unfinished, or change when she was last milked.
- **The gate admits any other cow** once she has waited the shortest wait, if she's expected to give
  enough or has waited the longest wait. No tick of the simulation, and no command of yours, lets a
  cow that it refuses in from the barn, and only you change its settings. Working out her expected
  yield is only tested.
- **The tank's total is the sum of the accepted milkings,** and the tank and the drain together hold
  all the milk in the log. Flagging, repairing, planning a cleaning, fetching and setting the gate
  leave all three alone. No milking is ever taken out of the log, or changed there.
- **Each milking is logged just once,** with its cow, robot, time and flag, and all the milk that
  was drawn. That's none before the cups are on, all she has if she's milked out, and never more.
  A working robot stops only when she's milked out or kicks. How much she has, and the amount in
  between, are only tested.
- **Only a timid cow loses her place in the line,** and never one that you fetched. After any tick
  or command, every other cow is still in the line or has gone into a robot. Letting the first cow
  in keeps the rest in order. Where a newcomer stands is only tested.
- **The fetch list has exactly** the available cows that the gate would admit and that are
  unfinished, overdue or were pushed out. Each is named once, with a true reason, the unfinished
  first and then by urgency. The formula for urgency, who's available, and the count of pushes are
  only tested.
- **A walk gains time only if she was milked out after it,** and the gain is counted from the end of
  a full milking of hers. That it's her first one, that a good walk does get its credit, and when
  she would have been milked out without it, are only tested.

The claims about a tick leave out `Barn.run_until`, the loop that repeats it. That it does nothing
else is only tested. No claim covers a call that panics, or says that any cow is ever milked.

These are checked at run time: a milking starts only in an idle robot, for a cow who isn't in the
other one, and no negative amount of milk is shown.

Everything else is only tested: the cows' behavior, that no cow is in two places, the farmer's
trips, cleaning schedules, repairs, the goals, what each control does, and what the page shows. One
test follows the milk through the pipes with a model of its own, over random steps. Another plays
random commands on random herds, and compares the fetch list with a plain version.

## Choices where the brief is silent

- Milk from an unflagged cow's failed milking is accepted, and the rest stays in her.
- Every wait that's shown runs from a cow's last full milking, and she's overdue after 12 hours.
  Urgency is her expected milk times that wait, plus a quarter for each push since she was last in
  a robot. The page names the top six.
- The line has twelve places. Once eight are taken, the rest are for fetched or unfinished cows.
- A fetched cow goes ahead of those who came by themselves, but the gate still judges her.
- A trip can be called off until you reach her. You turn round at once, and it isn't counted.
- A cleaning waits for the cow in the robot, and counts as her rinse. A wash that a breakdown cuts
  short starts over after the repair. Leaving a robot uncleaned costs only that goal.
- A walk counts neither way if her milking fails, or hasn't ended by noon.
- The copy of the morning that judges a walk looks ten hours ahead, and repairs any broken robot at
  once. It knows nothing of what you do afterward.

## The code

- site/src/rules has the gate, the robots, the tank and the fetch list. `Dairy` joins the first
  three, and is the only way to change them.
- site/src/simulation moves the cows and the farmer. Its `Barn` holds the dairy, and is the page's
  only way to change it. Neither folder has any vars or views.
- site/src/morning.stet has the page's state, and site/src/views draws it.

The page uses Stet's look, data tables, zoom frame, dialogs, tabs, tooltips and icons. It leaves out
three parts that might have fitted. A cow's card isn't a dialog's sheet, which would block the map
while you watch her. The barn's news isn't shown as toasts, since at speed there would be several a
second. And there are no shortcuts, since the few commands are always on screen.
