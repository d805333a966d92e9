# Milking Robot Morning

This page lets you run one morning on a Frisian dairy farm. Its 120 cows visit two milking robots
when they feel like it, and you learn which few are worth walking out to fetch. You can also change
who the gate admits, plan cleanings, and break a robot to see what follows. The cows' habits and
yields are made up to be plausible.

It's a web page with no server, written in Stet, whose pages are experimental. It has been tried
only in Chromium, with emulated touch, and on no real phone.

## Start it

You need Stet, and Node 22.15 or later. Run this, and open http://127.0.0.1:8080.

    stet run --watch

## Play a morning

The page opens at 05:00 with the clock paused, always on the same first herd. Try this:

1. Press **Fetch a round**. Four cows appear under "Your walks".
2. Press **Skip 30 min** twice.
3. Read their rows, which now say whether each cow was worth the walk.

| Cow | Her row | Her badge |
|-|-|-|
| Neeltje 51 | Her milking failed, so this walk isn't counted | |
| Ymkje 73 | Milked 4 h 59 sooner | Worth the walk |
| Tetje 19 | Milked 4 h 52 sooner | Worth the walk |
| Bertha 39 | Milked 5 h 09 sooner | Worth the walk |

The page also shows "3 of 3 worth the walk", "20 min on foot", and 260.7 L in the tank.

Now press **Play**. By noon, try to have at most five cows overdue, both robots cleaned, two in
three of your walks worthwhile, and at most two hours on foot.

- Press **Fetch** to bring one cow from the ranked list.
- Press any cow or her name to open her card. There you can see her record, fetch her, or flag her
  milk to be discarded.
- Under **Robots**, plan cleanings on the timeline, stop one, and break or repair a robot.
- Under **Gate settings**, move the limits and see who would be admitted.
- Under **Herd** and **Milk log**, look up any cow or milking.

At noon, a report compares your morning with the same one left alone. Nothing is saved, so a reload
starts again with the first herd.

## What is proved, and what is only tested

The rules below that are marked **Proved** hold for every herd and every order of events. They
include the three that matter most: flagged milk never reaches the tank and is followed by a rinse,
the gate readmits a cow whose milking failed, and the tank's total is the sum of the accepted
milkings. The proofs have three limits:

- They're about the simulation. What the page shows, and what each control does, are only tested,
  except for the yes before a flag is cleared and the check for a double click.
- The clock moves in ticks of ten seconds, and most proofs cover each tick and each order of yours.
  It's only tested that running the clock does nothing but repeat ticks.
- No proof covers a call that panics, or says that any cow is ever milked.

Two things are checked as the page runs. A milking starts only in an idle robot, for a cow who isn't
in the other one, and no negative amount of milk is shown.

**Every rule without the mark is only tested.** So are the cows' behavior, repairs, the goals, and
that no cow is in two places. Besides worked examples, the tests play random orders and compare the
milk in the pipes, the fetch list, the due times, the long waits and the rounds with plain models.

    stet prove    # proves the claims
    stet test     # runs the tests, some of them in Chromium

## The rules

### The gate

- **Proved:** A kick or a breakdown that ends a milking early marks the cow as unfinished until one
  succeeds. The gate admits her under any settings, and she joins the line unless all twelve places
  are taken. It's only tested that she comes back to try.
- **Proved:** The gate admits any other cow once she has waited the shortest wait, if she's expected
  to give enough or has waited the longest wait. Working out her expected yield is only tested.
- **Proved:** A cow that the gate refuses never gets in, even if you fetched her, and only you
  change its settings. Only the end of her own milking can mark a cow as unfinished, or change when
  she was last milked.
- Overdue cows that your settings shut out are counted, and can't be fetched. The six who were
  milked out longest ago are named, each with that wait.

### The line

- The line has twelve places. Once eight are taken, the rest are for fetched or unfinished cows. A
  cow who comes by herself and finds no place is sent away, even if she's unfinished.
- The robots take the first cow in line, and a fetched cow goes ahead of those who came by
  themselves.
- **Proved:** Only a timid cow is ever pushed out, and never one that you fetched. Every other cow
  stays in line until she goes into a robot.
- Being unfinished doesn't save a timid cow from a push. No cow gives up and leaves by herself.
- **Proved:** A warning has just the cows who have stood in line for 60 minutes or more, each with
  the time since the gate last let her in.
- That warning is under the fetch list. It also names any broken robot whose repair hasn't begun.

### Milk and flags

- **Proved:** If a cow is flagged at any moment of her milking, all of that milking goes to the
  drain, even if the flag is cleared or the robot breaks first.
- Milk from an unflagged cow's failed milking is accepted, and the rest stays in her.
- **Proved:** The tank's total is the sum of the accepted milkings, and the tank and the drain
  together hold all the milk in the log. No order but breaking a robot changes any of the three, and
  no milking is ever taken out of the log, or changed there.
- **Proved:** Each milking is logged just once, with its cow, robot, time and flag, and all the milk
  that was drawn. That's none before the cups are on, all she has if she's milked out, and never
  more. A working robot stops only when she's milked out or kicks. How much she has, and how much a
  failed milking draws, are only tested.
- **Proved:** A flag is cleared only after you've said yes for that cow, and no other cow's flag
  changes with hers. The simulation never changes a flag by itself.
- That question names the cow and her flag. While it's open the clock holds, and you can't start
  over. Setting or changing a flag asks nothing.
- **Proved:** If you flag a cow after the tank has accepted her milk, a warning counts it. Its
  liters are the sum of the accepted milkings, failed ones included, of the cows who are flagged
  now. It names just those who gave any, in collar order, and a card's liters are that cow's part.
- That warning is by the totals, and the noon report repeats it. Her card also says when those
  milkings ended, leaving out any that gave nothing.

### Rinsing

- **Proved:** Between a flagged milking and any later one, that robot washes for at least five
  unbroken minutes.
- A robot rinses only after a flagged cow, and a rinse can't be stopped. A cleaning counts as that
  rinse once it has run for five minutes.
- **Proved:** If a rinse is owed and you stop a cleaning before those five minutes are up, the robot
  does a whole rinse. After any other stop it's free at once.
- **Proved:** The rule for warning you of a rinse holds just when a stop would start one.
- That warning is " · stopping now means a rinse", at the end of the robot's line. At noon nothing
  can be stopped, so it's left out.

### Cleaning

- A cleaning starts when it's due, but waits for the cow in the robot. It ends after 25 minutes, and
  can't be canceled once it's due.
- A rinse or a cleaning that a breakdown cuts short starts over after the repair.
- **Proved:** A cleaning begins only if it's planned and due, and only you plan one. It stays
  planned until you cancel it, or it's due and a cleaning of that robot is finished or stopped.
- **Proved:** A cleaning that runs its full 25 minutes covers every cleaning of that robot that's
  due by the moment it ends, that moment included. One that a breakdown cuts short covers nothing.
- The cleanings that it's going to cover aren't announced as next.
- While a robot is cleaning, its **Clean now** button reads **Stop cleaning**. That asks nothing,
  and a robot that it frees takes the first cow in line as soon as the clock moves.
- **Proved:** A stop ends the cleaning at once, and cancels every cleaning of that robot that's due
  by then, that moment included, so it never starts again by itself. It changes no later cleaning,
  and nothing on the other robot. A cleaning that hasn't begun, or is waiting for a repair, can't be
  stopped.
- **Proved:** Only 25 unbroken minutes make a robot count as cleaned. So a stopped cleaning never
  counts and two short ones don't add up, but an earlier full one still counts.
- A stopped cleaning's minutes still show as cleaning. Leaving a robot uncleaned costs only that
  goal.

### The fetch list

- A cow is overdue 12 hours after her last full milking.
- **Proved:** The list has exactly the cows who are unfinished, overdue or were pushed out, if the
  gate would admit them, and they aren't being fetched, on their way to it or past it. Each is named
  once, with a true reason, the unfinished first and then by urgency. Working out where she is, and
  how often she was pushed, is only tested.
- Her urgency is her expected milk times the wait since her last full milking, plus a quarter for
  each push since she was last in a robot.
- The page names the top six until you open the whole list, and the map pins just those six either
  way.

### When a cow is due

Each row of the fetch list says when she's due at the gate by herself. So does her card, unless
she's on her way to the gate or past it. From that time on it reads "any moment". It's a forecast,
and she may come sooner or later.

| After | She's due in |
|-|-|
| a full milking | her usual gap |
| a failed milking, or a push | a third of it |
| a refusal, or finding the line full | a tenth of it |

- **Proved:** A due time follows this table, to the whole second. Her usual gap never changes, and
  no order but breaking a robot moves a due time. A failure, a push, a refusal or a full line counts
  as her last visit only if it's in the barn's news. It's only tested that every visit is counted,
  and that one counted as a full milking was one.
- A listed cow who's due in three hours or more is marked "Won't come soon".

### Rounds

A round is the few cows that you get up in one go. A walk is one cow's part of it.

- **Proved:** A round has one to four cows, and no cow is got up while an earlier round is
  unfinished.
- A cow that you fetch joins the newest round, unless it's full, you've got one of its cows up, or
  it has ended. It ends when none of its cows is waiting for you or being brought.
- **Fetch a round** takes the cows marked "Won't come soon", in the order of the whole list, and as
  many as fit in the round that the first of them joins.
- You go lane by lane from the feed fence, which shares a lane with the first row of cubicles. In
  each lane you start at the end farthest from the gate. A walking cow counts where she's heading,
  and ties go by collar number.
- Each cow that you get up walks to the gate while you go on, and you follow when none is left. You
  walk the rounds in order, and don't go home between them. If one ends while you're still far from
  the gate, you turn for the next, or for home.
- **Proved:** A cow that you've got up is never sent away from a full line, wherever you are. Unless
  the gate would refuse her, her walk ends only with a place in the line. It's only tested that she
  keeps heading for the gate meanwhile.
- Cows who are held up like that show as "Waiting at the gate", and go in lowest collar first.
- You can call a cow off until you get her up, which frees her place. If you were heading for her,
  or you fetch one who comes before her in the round, you turn at once.
- A cow who sets off by herself keeps her place. If she's turned away and you fetch her again,
  that's a new walk with a place of its own, even in the same round.
- Each round lists its cows in the order that you asked for them. One with no cows left disappears,
  and the later ones are renumbered, but its time on foot counts.
- The goal for time on foot goes by whole minutes, so 2 h 00 meets it. It never stops you fetching.

### How a walk is judged

When you ask for a cow, the page plays ten hours of a copy of the morning without that walk. Later
it tells you how much sooner she was milked out, and two hours makes it worth the walk.

- **Proved:** A walk counts against you if she set off by herself before you got there, or the gate
  refused her, whatever happens to her later. Any other walk counts neither way until she's milked
  out. It's only tested that a walk is marked in those two ways at once and for good.
- Those other walks never count if her milking fails, or hasn't ended by noon. A walk that you call
  off isn't judged at all.
- **Proved:** A walk gains time only if she was milked out after you asked for it, and the gain is
  counted from the end of such a milking. It's only tested that your walk brought her to that
  milking, and when she would have been milked without it.
- The copy goes by the plans that stood when you asked, and repairs any broken robot at once. It
  knows nothing of what you do afterward, so if the robot stays broken, the real gain can be larger.
- If a robot was broken when you asked, with its repair not begun, her row adds "Judged as if robot
  1 had been repaired when you asked", or "both robots". That line comes once the row says how much
  sooner she was milked, or "no sooner", and it stays whatever you repair later.

### Times and names on the page

- Apart from her time in line, every wait that's shown runs from a cow's last full milking. A time
  on another day says "yesterday" or "tomorrow".
- The shut-out cows and those in the line's warning are listed longest wait first, and ties go by
  collar number. Waits are ranked to the second, so two that show the same minute needn't be a tie.
- Each name in a warning opens her card, except in the noon report.
- The Herd table says what a cow is doing in the same words as her card.

### A cow's card

- In a window at least 1,250 pixels wide, a card is a strip along the bottom, under the map. It lies
  over the tabs' panel, which can be scrolled clear of it. In a narrower one it's in the corner.
- In any window of at least 320 by 568 or 667 by 375, it stays clear of the clock and its buttons,
  and scrolls inside if it has to.
- Closing it gives the focus back to the name that opened it. If that has gone, its list or table
  gets the focus, and if that has gone too, its panel does. Cows on the map and dots on the chart
  don't take the focus, so it goes to the map or the chart.

### Double clicks

- A double click or double tap counts as one press on every button that fetches, calls off, plans,
  cancels, starts or stops a cleaning, breaks or repairs. On Play, "Skip 30 min" and the rest, each
  half counts, and so does each press of a key, however quick.
- A double click or tap is whatever the browser counts as one, but two taps within 0.4 seconds and
  20 pixels always make one.
- **Proved:** No handler gives one of those orders until a check has passed. The check refuses any
  click that the browser counts as a second or later one, and no other press by mouse or key. It's
  only tested that each button has its own click checked, and gives just one order.

## The code

Everything is under site/src, and tests are in a .tests file beside the code that they test.

| Where | What it has |
|-|-|
| rules/ | The gate, the robots, the tank and the fetch list. `Dairy` is the only way to change the first three. |
| simulation/ | The cows and the farmer. `Barn` holds the dairy, and is the page's only way to change it. |
| simulation/barn/ | The parts of `Barn`, one for each subject, such as your orders and judging a walk. |
| morning.stet | The page's state. The folders above have no vars or views. |
| views/ | The views that draw that state. |
| presses.stet | The check for a double click. A handler has to call it before it gives an order, or the claims in app.stet aren't proved. |
| focus.stet | The way back to a card's opener. A list of names needs an `id` and a `tabindex` to get the focus. |

In the code, a `Walk` is what the page calls one, and it gets a `Verdict`. The gate makes a
`Decision`, and a `Route` is anyone's way across the floor. The tests share helpers.tests,
rules/dairy_helpers.tests and simulation/barn_helpers.tests. Spec functions, claims and the tests'
plain models repeat the code's rules on purpose, with their own numbers, so don't merge them with
it.

The page uses Stet's look, data tables, zoom frame, dialogs, tabs, tooltips and icons. It leaves out
three parts that might have fitted. A cow's card isn't a dialog's sheet, which would block the map
while you watch her. The barn's news isn't shown as toasts, since at speed there would be several a
second. And there are no shortcuts, since the few commands are always on screen.
