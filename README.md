# Ten Thousand Coats

In this game you design a cloakroom of linked revolving rails, and watch it from above in a browser. Ten thousand guests arrive in twelve delegations, check their coats and sit down for a keynote. While it's quiet, the loops comb the jumble into bands of color. Then everybody wants a coat at once, and fetching one moves every other coat on its loop. Your aim is to find room for every coat, and keep the wait short. An evening takes about four minutes, and another follows it.

## Running it
You need Stet, and a browser that has WebGPU.

    stet run     # serves it at http://127.0.0.1:8080
    stet test    # needs Chromium, and takes about twenty minutes
    stet prove

## Trying and improving a plan
You can start from a bare floor or one of three ready-made plans. The Peacock is quick, the Clockwork is slow, and the Rainbow badly needs your help. This example starts in a wide window, with no plan tried yet.

1. Press "Clockwork", and then "Try this plan". Four evenings are played unseen, and a report opens. No guest had to keep a coat on, but the average wait was 65.8 s.
2. The report numbers the three slowest loops. Press its button 2, which frames that loop and says "This loop: 433 guests, 34.6 s to fetch".
3. Choose Erase, and click that loop at the sharp corner of its number. "Room for" falls from 10,203 to 10,107, which is still enough.
4. Press "Try this plan" again. The report has these figures among others, and "Plans tried" now ranks Plan 2 above the Clockwork.

| | This trial | Before: Clockwork |
|-|-|-|
| Kept on | 0 | 0 |
| Average wait | 58.8 s | 65.8 s |
| Longest wait | 145.9 s | 154.6 s |
| Overdue | 5,595 | 6,043 |

Then build something. With Loop, draw a loop by hand, or click for a circle and click inside it to nest more. Join loops with Transfer, and give them counters with Counter. With Look, click a coat to send its owner for it, and follow it out. You can also zoom in, slow down, skip to any part of the evening, or send a delegation home early. Press ? for the help and the shortcuts.

## What is proved, and what is only tested
**It's proved,** for every plan and every crowd, that a hook holds at most one coat, that a coat changes loops only onto an empty hook that it's lined up with, and that a guest is only ever handed their own coat. It's proved that nobody is served ahead of an older ticket that's overdue, that nobody jumps the line at a counter, and that the parts of the wait add up.

**It's only tested** that every coat comes back in the end. The tests run the three plans at full size, small rails that are packed and joined at random, and a player who builds at random during the evening, each with and without hurrying. They also check that on those three plans each guest of the first evening gets their coat at the moment that was recorded, if no coat is hurried.

No proof covers the controls or the screen. So it's only tested that the mouse, a finger and the keyboard do what they should, that plans are built, saved and played as they should be, and that the page shows what has been worked out. The fingers are Chromium's simulated ones and the GPU is drawn in software, so no real phone has been tried and no real frame rate measured. The lamps' colors are tested, but how easily a person tells them apart was judged by eye. The coats' tailoring, their swinging and hopping, and the floor have only been looked at.

A proof says nothing about code that panics. It's **checked at run time,** with a panic if it's false, that no guest arrives twice, that a comb's transfer point is still there, that a report has four evenings and only its own plan's loops, and that there's a way from a guest's coat to some counter. So are any indexes and sums that the compiler can't show to be safe.

## The rules that must always hold
An evening runs in *ticks*, 80 to a second, and in each a *controller* chooses how the loops turn and which coats move. A *request* for a coat begins when a clerk takes the guest's ticket, and clerks take tickets together, in *rounds*. Skipping back or changing plans starts an evening afresh.

These are **proved** of every move that a controller could make (rules/):
- A hook holds at most one coat. A coat that's been hung up is on exactly one hook, until it's handed back.
- A loop turns as a whole, so a turn moves every coat on it one place the same way. No other move turns a loop.
- A coat changes hooks only at a transfer point, when it's lined up with an empty hook.
- A guest is only ever handed their own coat. It comes off the rails only at the counter where they've handed in a ticket, and the ticket stands until then.
- Nobody is served, at any counter, while a ticket from an earlier round than theirs is overdue, even if their coat is hurried. Nothing is proved about the order within a round, and a guest who's in line at one counter can be passed at another.
- Once a guest's ticket has been taken and their coat is at their counter, only such an overdue ticket can stop it being handed over. That the controller then does hand it over is only tested.

These are **proved** of every evening, whatever the player builds or asks for (evening.stet, world.stet and page/status.stet):
- A loop turns by at most one hook in a tick, and never between ticks. The controller can't build anything.
- A ticket is overdue 30 seconds after a clerk takes it, so time in line makes nobody overdue. Clerks take no ticket while one is overdue, and none ever holds more than 300.
- A guest whose coat is on the rails goes home just when it's handed back. Nobody who has gone home has a coat on the rails or comes back, and the rails are empty when the hall closes.
- Nobody who has been told to go home is left in their seat. That each party is told at its time is only tested.
- A guest who's waiting to check in or to hand in a ticket has exactly one place in their counter's line, and their ticket goes to the counter that they walked to. Each counter takes tickets in the order that the guests reached it, and none before its guest is there.
- A guest who's waiting for their coat is exactly one of these: walking to a counter, *in line* from the tick that they reach it, or with their ticket taken. "Waiting" counts them all, and "In line" just those in line. Their story says "on the way" just when they're walking, and "in line" just when they are. Its numbers, and the top bar's other figures, are only tested.
- From the moment that the hall closes, however it came to, the figures behind "Tonight" are those of the evening on show. Their wording is only tested.
- In an evening's figures, the loops' guests add up to the number served, and so do the counters'. Time in line and fetch time add up to the total wait. The longest wait, and the count of coats kept on, are only tested.
- Only the followed coat is ever hurried, and only while it's on the rails. A new evening has none hurried, and nor does any evening of a trial (trial/rehearsal.stet). Hurrying never starts by itself, and ends by itself just when the coat is handed back. Starting or stopping it changes nothing else before the next tick.

These are **proved of one function each.** That the rest of the program calls it at the right time, and acts on its answer, is only tested.
- Each guest who's served counts once at the loop that their coat was on when their ticket was taken, with the *fetch time* since then, and once at their counter, with their time in line. No other loop or counter changes (crowd/leaving.stet and rules/cloakroom.stet).
- A loop's last empty hook is kept for the oldest request, or some coats might never get out. Checking coats in, passing them back to make room and combing them into bands never fill it. The check for room on the next loop refuses it to any other request, even a hurried one (control/errand.stet).
- The best of the player's own plans leaves "Plans tried" only if they remove it. An entry is picked to leave just when they haven't named it, six or more unnamed ones were tried later, and either it's ready-made or another of their own ranks above it (trial/logbook.stet). Which plan ranks higher, and which are ready-made, is only tested.
- Adding an entry erases no other until the browser has said that the new one is stored, and each one that it erases is passed on to be noted (page/listing.stet). Noting a change records every plan that it took off the list (trial/losses.stet).

These are **only tested,** apart from what the compiler checks:
- Every guest gets their coat back in the end, whatever the player hurries.
- A trial's figures depend on its plan alone, are what its evenings give when watched untouched, and are never shown as another plan's. The compiler checks that those evenings reach nothing but a copy of the plan, build nothing and send nobody home early.
- Trying a plan changes neither the plan nor the evening on show. The compiler checks that it sends no command to that evening, and doesn't save over the plan.
- No plan leaves the list without the player being told.
- Hurrying ends when the player stops it or stops following that coat. It isn't saved, and isn't a step for Undo. The coat's owner walks, takes their turn in line and counts in the figures like anyone else.

## The other rules
None of these is proved, unless it says so. Each such proof is of one function, as above.

### The evening
- Loops that are joined are filled to two thirds between them, since coats need empty hooks to move. No party is sent to a counter whose loops are that full, or will be. If that's too little room, some guests from every delegation keep their coats on.
- The cloakroom takes as many coats as "Room for" says, unless a counter jams. A guest who has stood for 20 seconds to check in, and finds no empty hook when their turn comes, keeps their coat on. Even at one jammed counter, everyone is seated before the rush.
- A guest who's sent home while they're still arriving checks in as usual, and then goes straight back for their coat.
- A quiet spell gathers each delegation's coats into bands. That needs a transfer point, so a loop that's joined to no other stays jumbled.
- It's proved that the clerks take a round unless a ticket that they hold is overdue or less than four seconds old, and that each only stops at 300, or when the next guest isn't there yet. A round's tickets are all the same age, so none of them holds up another (crowd/rounds.stet).
- It's proved that the distance from a coat to a given *exit*, which is a counter or a transfer point on its loop, is right each way round (control/errand.stet). So is that a loop's *sweep* brings every coat that it's planned for past one exit, and that no sweep that turns back at most once is shorter (control/sweep.stet). Choosing the exit and the coats is only tested.
- A loop drops its other work to go straight for an overdue coat, and the next loop has an empty hook ready for it.
- A wait runs from reaching the counter to getting the coat. An evening's result rounds the average and the longest to the nearest second, and says how many were 30 seconds or more. It's proved that just those are counted, so 29.9 isn't (crowd/leaving.stet).
- The result is headed "Tonight" once the hall has closed, paused or not. When the doors open again, it stands under "Last time" until another evening closes.

### Building
- A transfer point can reach over other loops.
- Erase anywhere on a counter's desk, or just beside it, takes only that counter, even where the desk lies across a loop or a transfer point. Where two desks overlap, it takes the one on top.
- What you build joins the evening at once. Coats can't be lifted off a rail, so erasing, undoing, redoing or changing plans plays the evening again, up to the same moment or the start of the rush. So does building the first counter, or any change from another tab, which also clears this tab's Undo.
- Your plan is kept in the browser, and is the same in every tab. Undo and Redo reach 50 steps, until you leave the page. You're asked before another plan replaces yours, unless yours is ready-made or listed under "Plans tried".

### Watching and meddling
- A coat whose ticket has been taken has a lamp in a black collar. It's green while its loop brings it nearer, a hollow blue ring while it's carried farther away, and red in a white ring once it's overdue. It's gray while it's held up, which is when its loop is still or it can't yet leave that loop.
- The coat that you follow has a story in the notes. While its owner is in line, that says how many are ahead, and how long they've stood there.
- Pointing at a delegation picks out its coats, and clicking sends it home early. A finger's tap only picks it out, or lets go of it. A button such as "Send the Knitters home" then sends it home, and lets go.
- Tab to the hall, and a sight appears in the middle. The arrows move the hall under it, + and - zoom, Enter clicks, and Space starts and ends a drag.

### Hurrying
- While the followed coat is on the rails, "Hurry this coat" stands under its story. It's proved that the story is right about whether the coat is on the rails, and whether it's being hurried (page/status.stet).
- From when its ticket is taken, its loop turns the shorter way to the counter, or to the nearest transfer point that's on a way with the fewest transfers and whose next loop has room. It's proved that a loop that's steered to a place is told to turn the shorter way, or to hold still if it's there (control/steering.stet). That this loop is steered so is only tested.
- The next loop holds out an empty hook, and takes no other wanted coat until the hurried one has crossed, unless an older ticket is overdue. Wanted coats still leave both loops if they happen to line up.
- A hurried coat goes ahead of its own round, overdue or not. While it waits for an earlier round's overdue ticket, its story says why, and it moves only on the loops that those coats aren't using. While it waits for room on the next loop, the loops go on with their usual work to make some.
- Clicking the same coat again, skipping ahead, trying the plan or building a piece doesn't end hurrying. Whatever plays the evening again does.
- In the Short, Low and Small layouts below, the story and its button take the place of the other notes while the coat is on the rails. So the button is in view in windows from 320 by 568 and 568 by 320, unless a panel hides the notes, and then hurrying goes on.
- Nothing proves that a hurried coat comes sooner, and behind overdue tickets it can come later.

### Trials
- "Try this plan" plays evenings 1 to 4 while the page carries on. A plan with no counter can't be tried. A trial can be stopped, and any change of plan stops it, but choosing the plan that's already there doesn't. A stopped trial leaves no report.
- The report gives each evening's figures and the overall ones. It's proved that its overall counts and total wait, and each loop's and counter's figures, are the sums of its evenings', that its longest wait is the longest of theirs, and that averages are rounded to the nearest tenth of a second, halves up (trial/report.stet). Each time is rounded by itself, so time in line and fetch time may seem to miss the average wait by a tenth.
- It's proved that a report is compared with the listed plan whose latest trial came last before its own (trial/logbook.stet). So that can change when a plan is removed, or tried again.
- While the present plan's report is open, the coats are dimmed and the loops are shaded. Six shades divide the range from this plan's quickest loop to its slowest equally, so one shade can mean different times in two reports. The key gives both ends, and a loop with no guests is dashed in gray. "Fold" shrinks the report to its key, and keeps the shading.
- Meanwhile Look gives a loop's or a counter's figures in place of sending for a coat, and the three slowest loops are numbered. Of two that are equally slow, the one built first is numbered first.

### Plans tried
- The list ranks plans by fewest coats kept on, then by the shorter average wait before rounding, then by which was first tried. You can name, remove or open each. A name can't be blank, and two entries may be given the same one.
- Your *own* plans are all but the ready-made ones, whatever they're named. Your best counts as one of the six unnamed ones that stay, if it's unnamed and was tried that lately. Once a better one is tried it's like any other, so one trial can push two plans off the list.
- It's proved that a listed plan that's tried again keeps its entry and its title, and becomes the latest tried, and that a new plan's numbered title is one that no entry has (trial/logbook.stet). The number counts the trials, so there can be gaps.
- The message that a plan has left is at the top of the panel, until the panel is closed or this tab's next trial ends. Every open tab has it, and also names a plan that was removed in another tab.
- The list is kept in the browser, and is the same in every tab. If two tabs change one entry within a moment of each other, the later change wins. A damaged entry costs no other.
- A plan that couldn't be stored isn't listed, and pushes no other out. Its report lasts until you leave it.

### Windows
The window's size, in pixels, decides which panels give way. The *extras* are the notes, and the buttons that aren't for building or trying.

| Layout | Width | Height | The delegations are | A folded report hides | The unfolded trials' panel hides |
|-|-|-|-|-|-|
| Roomy | over 860 | over 640 | in their corner | nothing | nothing |
| Short | over 860 | 401 to 640 | in their corner | them, up to 580 high | them |
| Low | over 860 | up to 400 | behind a button | that button | that button |
| Narrow | up to 860 | over 760 | behind a button | nothing | the extras |
| Small | up to 860 | up to 760 | behind a button | the extras | the extras and the other buttons |

- The Delegations button opens their list in place of the building tools and the trials' panel, and up to 640 high, of the notes and the other buttons too. Closing it lets go of a delegation.
- In windows from 320 by 568 and 568 by 320, the figures and the panels fit, and every button that's shown is whole and uncovered, whichever panels are open.
- In a window over 860 wide and at least 320 high, the whole hall is between the bars, and no button moves when the tool changes.

## Limits
- A click with Transfer joins the two nearest loops, which may both be in one nest. Dragging chooses the pair.
- A long, thin outline that stops short of its start can be cut at its waist.
- Choosing the plan that's already there plays the evening again.
- Very long loops form only weak bands. On four nested loops as wide as the hall, about 64% of coats end the keynote beside one of their own delegation, against 94% or more on the ready-made plans.
- Up to 860 wide, or while the Delegations button's list is open, the bars have more rows, and may cover some of the hall. A dialog, a tooltip or a passing message can cover a button.

## The code
It's all in site/src, apart from site/style.css. Start with evening.stet, which runs one tick.

| | |
|-|-|
| rules/ | The rails and the cloakroom, in whole numbers. Nothing else can move a coat. |
| control/ | The controller, which fetches, hurries, stows and combs by asking the cloakroom for moves. |
| crowd/ | The made-up guests, and their lines. agreement.stet has the definitions that its claims use. |
| plan/ | Floor plans, and turning strokes into pieces of them. |
| trial/ | Evenings that are played unseen, their report, and the rules of the list. |
| scene/ | The picture and its shaders. It reads the evening and never changes it. |
| page/ | The controls. world.stet joins them to the evening and the scene. |

Tests share their plans and evenings in samples.tests, and their steps on the page in hall_tab.tests and page/trial_tab.tests. Spec functions, the numbers that claims write out, and the tests' own models and sums repeat the code on purpose. Keep them apart from it, or one slip would change both.

The code has more words than the player does, since it tells a thing's working from its shape:

| The player's word | As it works, in rules/ | As it's laid out and drawn, in plan/ |
|-|-|-|
| loop | A `Rail` is its hooks, and how far they've turned. `loop` is a keyword, so a loop's number and its tool are called `rail` too. | A `Track` is the path that it follows. |
| transfer point | A `Crossing` is one of its two directions. | A `Transfer` is the two stations that it joins, and a `Bridge` is the bar that's drawn between them. |
| counter | A `Station` is its place beside a rail. | A `Desk` is its shape. |

The page uses Stet's look, icons, gestures, undo, shortcuts, dialog, toasts, tooltips and, for a report's tables, data_table. It leaves these parts:
- extra/zoomable scales markup inside a frame. Here the shaders draw the hall afresh at each zoom, and a drag has to be able to draw, so the page uses extra/gestures directly.
- A dialog's Sheet would block the hall, and a menus Popover would close as soon as a finger moved it, so neither holds the delegations or the trials' panel. extra/panes would resize the hall.
- The plans tried aren't a data_table, since their order is fixed and each is mostly buttons.
- The message that a plan has left isn't a toast, which would either go unseen, since a trial ends by itself, or stay over the buttons.
- storage.records goes on showing a change that it couldn't save, so the plans tried are kept as Storage's files.
