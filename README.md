# Milking Robot Morning

A dairy console for one morning on a Frisian farm. 120 cows visit two milking robots when they feel
like it, and you learn which few are worth walking out to fetch.

It's a web page with no server, written in Stet. Stet's pages are experimental, and this one has
been tried only in Chromium.

    stet run --watch    # serves it at http://127.0.0.1:8080, and needs Node 22.15 or later
    stet test           # runs the tests
    stet prove          # proves the claims

## How to use it

Press **Play**. By noon, try to have at most five cows overdue, both robots cleaned, two in three of
your walks worthwhile, and at most two hours on foot.

- **Fetch** a cow from the ranked list. The page plays a copy of the morning without that walk, and
  later tells you how much sooner she was milked out. Two hours makes it worth the walk.
- **Fetch a round** takes the cows marked "Won't come soon", in the order of the whole list, and as
  many as fit in the round that the first of them joins.
- **Press any cow** or her name to see her record, fetch her, or flag her milk to be discarded.
  Closing her card gives the focus back to that name, or if it has gone, to its list or table.
  In any window of at least 320 by 568 or 667 by 375, the card stays clear of the clock and its
  buttons, and scrolls inside if it has to.
- Under **Robots**, plan cleanings on the timeline, stop one, and break or repair a robot.
- Under **Gate settings**, move the limits and see who would be admitted.
- **Herd** and **Milk log** list every cow and every milking.

A double click or double tap counts as one press on every button that fetches, calls off, plans,
cancels, starts or stops a cleaning, breaks or repairs. On Play, "Skip 30 min" and the rest, each
half counts.

At noon, a report compares your morning with the same one left alone. Nothing is saved, so a reload
starts again with the first herd. The cows' habits and yields are made up to be plausible.

## When a cow is due

Each row of the fetch list says when she's due at the gate by herself. So does her card, unless
she's on her way to the gate or past it. It goes by her usual gap, and what happened to her last:

| After | She's due in |
|-|-|
| a full milking | one whole gap |
| a failed milking, or a push | a third of it |
| a refusal, or finding the line full | a tenth of it |

From then on it reads "any moment". A listed cow who's due in three hours or more is marked "Won't
come soon". It's a forecast, and she may come sooner or later.

## Rounds

- A cow that you fetch joins the newest round, unless it has four cows, you've got one of them up,
  or it has ended. You walk the rounds in order, and don't go home between them.
- You go lane by lane from the feed fence, and in each lane from the end farthest from the gate. A
  walking cow counts where she's heading, and ties go by collar number.
- Each cow that you get up walks to the gate while you go on, and you follow when none is left. If
  the line is full, they're shown as "Waiting at the gate", and go in lowest collar first. The round
  ends when none of its cows is waiting for you or being brought.
- You can call a cow off until you get her up, which frees her place. A round with no cows left
  disappears, but its time on foot counts. A cow who sets off by herself keeps her place.
- Each cow is judged as a walk of her own. The goal for time on foot goes by whole minutes, so
  2 h 00 meets it, and it never stops you fetching.

## How a walk is judged

- **If she sets off by herself before you get there, the walk counts against you at once,** whatever
  happens to her later. So does a walk that the gate refuses.
- Any other walk counts neither way if her milking fails, or hasn't ended by noon.
- The copy of the morning that judges a walk looks ten hours ahead, and repairs any broken robot at
  once. It knows nothing of what you do afterward, so **if the robot stays broken, the real gain can
  be larger** than the page says.
- If a robot was broken when you asked, with its repair not begun, her row adds "Judged as if robot
  1 had been repaired when you asked", or "both robots". That line comes once the row says how much
  sooner she was milked, or "no sooner", and it stays whatever you repair later.

## Stopping a cleaning

- While a robot is cleaning, its **Clean now** button reads **Stop cleaning**. That asks nothing, and
  ends the cleaning at once. The robot takes the first cow in line as soon as the clock moves.
- **The rinse after a flagged cow still comes first.** If the robot hasn't washed for five unbroken
  minutes since she left, it does a whole rinse before the next cow. That can't be stopped.
- While a stop would bring that rinse, and only then, the robot's line ends " · stopping now means a
  rinse". At noon nothing can be stopped, so there's no warning.
- Stopping cancels every cleaning of that robot that's due by then, that moment included, so it never
  starts again by itself. Later ones stay, and the other robot is left alone.
- The minutes spent show as cleaning, but a stopped cleaning never counts toward the goal, and two
  short ones don't add up. An earlier full one still counts.
- A cleaning that hasn't begun can't be stopped, and nor can one that's waiting for a repair.

## The owner's answers

The brief left seven questions open, and the owner has settled them.

1. **Clearing a flag asks first, and a late flag warns of her milk in the tank.** The question names
   the cow and her flag, and holds the clock. Setting or changing a flag asks nothing. While the
   tank holds any milk of a flagged cow, her card says how much, and when those milkings ended.
   Failed ones count, but not those that gave nothing or went to the drain. A warning by the totals
   names all such cows in collar order, with their liters together, and the noon report repeats it.
2. **A timid half-milked cow can be pushed out,** unless you fetched her. The gate still readmits
   her, but if she comes by herself and finds all twelve places taken, she's sent away.
3. **A cow never gives up in line, but a long wait is shown.** From 60 minutes after the gate last
   let her in, and until she leaves the line, a warning under the fetch list names her with that
   wait. It also names any broken robot. She stays off the fetch list.
4. **Overdue cows that your settings shut out are counted, and six are named:** those who were
   milked out longest ago, each with that wait. They can't be fetched.
5. **A walk is judged by the plans that stood when you asked for it.**
6. **Nothing is saved.**
7. **One cleaning covers another.** If it runs its full 25 minutes, it covers every cleaning of that
   robot that's due by the moment it ends, that moment included, and those aren't announced as next.
   One that a breakdown cuts short covers nothing. A cleaning can't be canceled once it's due,
   but it can be stopped once it has begun.

In 3 and 4 the longest wait comes first, and ties go by collar number. Each name in a warning opens
her card, except in the noon report.

## The rules, and how they're checked

These are proved, for every herd and every order of events. Each says where its proof stops, and
three gaps apply to them all:

- The proofs are about the simulation. What the page shows, and what each control does, are only
  tested, except for the yes before a flag is cleared, and the check for a double click.
- The clock moves in ticks of ten seconds. Most proofs cover each tick and each command of yours.
  That running the clock (`Barn.run_until`) does nothing but repeat ticks is only tested.
- No proof covers a call that panics, or says that any cow is ever milked.

### Milk

- **Flagged milk never reaches the tank.** If a cow is flagged at any moment of her milking, all of
  that milking goes to the drain, even if the flag is cleared or the robot breaks first. The
  simulation never changes a flag by itself.
- **A flag is cleared only after you've said yes for that cow,** and no other cow's flag changes
  with hers. The question's wording is only tested, and so is that you can't start the morning over
  while it's open.
- **The tank's total is the sum of the accepted milkings,** and the tank and the drain together hold
  all the milk in the log. No command but breaking a robot changes any of the three, and no milking
  is ever taken out of the log, or changed there.
- **The liters in the tank's warning are the sum of the accepted milkings of the cows that are
  flagged now.** It names just those who gave any, in collar order, and a card's liters are that
  cow's part. The times on her card are only tested.
- **Each milking is logged just once,** with its cow, robot, time and flag, and all the milk that
  was drawn. That's none before the cups are on, all she has if she's milked out, and never more.
  A working robot stops only when she's milked out or kicks. How much she has, and how much a
  failed milking draws, are only tested.

### Rinsing and cleaning

- **The robot rinses before the next cow.** Between a flagged milking and any later one, that robot
  has washed for at least five unbroken minutes. That it rinses only after a flagged cow is only
  tested.
- **A planned cleaning stays planned until you cancel it, or it's due and a cleaning of that robot
  is finished or stopped.** A finished one has run for 25 unbroken minutes, and leaves none due.
  It's only tested that a due cleaning starts, that it can't be canceled while it waits, and that it
  ends and frees the robot when its 25 minutes are up.
- **A stopped cleaning never counts as done, and never starts again by itself.** Only 25 unbroken
  minutes make a robot count as cleaned, and a stop never undoes that. A stop leaves none of its
  cleanings due, one begins only if it's planned and due, and only you plan one. Adding up the
  robots for the goal is only tested.
- **A stop changes nothing on the other robot, and no cleaning that's planned for later.** It ends
  the cleaning at once, and leaves the robot free, or rinsing if it still owes a rinse. It does
  nothing to a robot that isn't cleaning. That a cow then steps in is only tested.
- **The rule for the rinse's warning holds just when a stop would start a rinse.** That the robot's
  line shows it, and leaves it out at noon, is only tested.

### The gate and the line

- **A cow whose milking failed partway is readmitted without the wait.** A kick or a breakdown that
  ends a milking early marks her as unfinished until one succeeds. The gate then admits her under
  any settings, and she joins the line unless all twelve places are taken. That she comes back and
  tries the gate is only tested.
- **No other cow skips the wait.** Only the end of her own milking can mark a cow as unfinished, or
  change when she was last milked.
- **The gate admits any other cow** once she has waited the shortest wait, if she's expected to give
  enough or has waited the longest wait. A cow that it refuses never gets in, and only you change
  its settings. Working out her expected yield is only tested.
- **Only a timid cow is ever pushed out of the line,** and never one that you fetched. Every other
  cow stays in it until she goes into a robot. The order of the line, and so whose turn is next, is
  only tested.
- **The line's warning has just the cows who have stood there for 60 minutes or more,** each with
  the time since the gate let her in. Their order and the broken robots are only tested.

### Fetching

- **The fetch list has exactly the cows who are unfinished, overdue or were pushed out,** if the
  gate would admit them, and they aren't being fetched, on their way to it or past it. Each is named
  once, with a true reason, the unfinished first and then by urgency. Working out her urgency, where
  she is and how often she was pushed is only tested.
- **A due time follows from her habit and her last visit,** as the table above says. Her habit never
  changes, and no command but breaking a robot moves a due time. A failure, a push, a refusal or a
  full line counts as her last visit only if it's in the barn's news. It's only tested that every
  visit is counted, that one counted as a full milking was one, and who's marked "Won't come soon".
- **A round has one to four cows, and no cow is got up while an earlier round is unfinished.** Which
  round a cow joins, the order within it, and that you ever reach her, are only tested.
- **A cow that you've got up is never sent away from a full line,** wherever you are. Unless the
  gate would refuse her, her walk ends only with a place in the line, from which she can't be
  pushed. That she keeps heading for the gate meanwhile, and who goes in first, are only tested.
- **A walk gains time only if she was milked out after you asked for it,** and the gain is counted
  from the end of such a milking. The rest of the verdict is only tested: that your walk brought her
  to that milking, when she would have been milked without it, and whether it was worth it.
  So is the line about a supposed repair.
- **A walk counts against you if she set off by herself or was refused,** whatever the milk log
  holds. Any other counts neither way until she's milked out. It's only tested that a walk is marked
  in those two ways at once and for good, and that the goal adds them up.

### Double clicks

- **No handler gives an order to fetch, call off, clean, stop, break or repair until a check has
  passed,** which refuses any click that the browser counts as a second or later one, and no other
  press by mouse or key. It's only tested that each button has its own click checked and gives just
  one order, and that two quick taps count as one.

### The rest

These are checked at run time: a milking starts only in an idle robot, for a cow who isn't in the
other one, and no negative amount of milk is shown.

Everything else is only tested: the cows' behavior, that no cow is in two places, the farmer's
trips, repairs, the shut-out cows, the goals, where a card lies, and where the focus goes. One test
follows the milk through the pipes with a model of its own, over random steps. Another plays random
commands on random herds, and compares the fetch list, the due times and the long waits with plain
versions. A third does that for the rounds, tick by tick. Two mornings of one-cow rounds are
compared with figures from before there were rounds.

## Choices where the brief is silent

- Milk from an unflagged cow's failed milking is accepted, and the rest stays in her.
- Apart from her time in line, every wait that's shown runs from a cow's last full milking, and
  she's overdue after 12 hours. Urgency is her expected milk times that wait, plus a quarter for
  each push since she was last in a robot. The page names the top six until you open the whole
  list, and the map pins just those six either way.
- A due time is worked out to the whole second. A time on another day says "yesterday" or
  "tomorrow".
- Waits are ranked to the second, so two that show the same minute needn't be a tie.
- The line's warning stops naming a robot as broken once its repair has begun.
- The line has twelve places. Once eight are taken, the rest are for fetched or unfinished cows.
- A fetched cow goes ahead of those who came by themselves, but the gate still judges her.
- When you call off the cow that you're heading for, or fetch one who comes before her in the round,
  you turn at once. A walk that's called off isn't judged.
- If a round ends while you're still far from the gate, you turn for the next round, or for home.
- The feed fence and the first row of cubicles share a lane.
- Rounds are numbered as they stand, so when one disappears, the later ones move down. Each lists
  its cows in the order that you asked for them.
- If a cow sets off by herself, is turned away and is fetched again, that's a new walk, which takes
  a place of its own, even in the same round.
- A cleaning waits for the cow in the robot, and counts as her rinse once it has run for five
  minutes. A wash that a breakdown cuts short starts over after the repair. Leaving a robot
  uncleaned costs only that goal.
- A double click is whatever the browser counts as one. So is a double tap, but two taps within
  0.4 seconds and 20 pixels always make one. Each press of a key counts, however quick.
- The Herd table says what a cow is doing in the same words as her card.
- In a window at least 1,250 pixels wide, a card is a strip along the bottom, under the map. It lies
  over the tabs' panel, which can be scrolled clear of it. In a narrower one it's in the corner.
- Cows on the map and dots on the chart don't take the focus, so closing their card gives it to the
  map or the chart. If a whole list or table has gone, its panel gets it.

## The code

- site/src/rules has the gate, the robots, the tank, its warning and the fetch list. `Dairy` joins
  the first three, and is the only way to change them.
- site/src/simulation moves the cows and the farmer. Its `Barn` holds the dairy, and is the page's
  only way to change it. Neither folder has any vars or views.
- site/src/morning.stet has the page's state, and site/src/views draws it.
- site/src/presses.stet tells a press from the rest of a double one. A handler has to ask it before
  it gives an order, or the claims in site/src/app.stet aren't proved.
- site/src/focus.stet finds the way back to a card's opener. A list of names needs an `id` and a
  `tabindex`, to get the focus when that name has gone.

The page uses Stet's look, data tables, zoom frame, dialogs, tabs, tooltips and icons. It leaves out
three parts that might have fitted. A cow's card isn't a dialog's sheet, which would block the map
while you watch her. The barn's news isn't shown as toasts, since at speed there would be several a
second. And there are no shortcuts, since the few commands are always on screen.
