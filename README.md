# Ten Thousand Coats

A cloakroom of linked revolving rails, seen from above and drawn in the browser by WebGPU. Ten thousand guests arrive in twelve delegations, check their coats and sit down for a keynote. While it's quiet, the loops comb the jumble into bands of color. Then everybody wants a coat at once. An evening takes about four minutes, and another follows it.

    stet run     # serves it at http://127.0.0.1:8080
    stet test    # needs Chromium, to look at the picture
    stet prove

## What you can do
- **Build.** Draw loops by hand, or click for a circle and click inside it to nest more. Join them with transfer points, which can reach over other loops, and give them counters. Find room for all ten thousand coats, and keep the wait short. Start from a bare floor or one of three plans, of which the Peacock is quick and the Rainbow badly needs your help. Your plan is kept in the browser, and is the same in every tab. Undo and Redo reach 50 steps, until you leave the page, and you're asked before another plan replaces yours, unless yours is listed under "Plans tried".
- **Meddle.** Click a coat to send its owner for it, and follow it out. While its owner is in line, you're told how many are ahead, and how long they've stood there. Point at a delegation to pick out its coats, or click to send it home early. With a finger, tap a delegation to pick it out, and again to let go. A button such as "Send the Knitters home" then sends it home, and lets go of it. In a window of 860 pixels or less in width, or 400 or less in height, the Delegations button opens the list in place of the building tools, and closing it lets go. If the window is short too, the open list also hides the notes and the other buttons.
- **Hurry a coat.** While the followed coat hangs on the rails, "Hurry this coat" stands under its story. From when its ticket is taken, its loop turns the shorter way to the counter or the nearest transfer point that leads there, and the next loop holds out an empty hook. It still waits for an older ticket that's overdue.
- **Watch.** Zoom in, slow down, or skip to any part of the evening. A coat whose ticket has been taken has a lamp in a black collar: green while its loop brings it nearer, a hollow blue ring while it's carried farther away, gray while it's held up, and red in a white ring once it's overdue. It's held up when its loop is still, or it can't yet leave that loop.
- **Try a plan out.** "Try this plan" plays evenings 1 to 4 on it, unseen and untouched, while the page carries on. It can be stopped, and any change of plan stops it. The report gives each evening's figures and the overall ones, beside those of the plan that was tried before. While the present plan's report is open, the loops are shaded from quick to slow, the three slowest are numbered, and Look gives a loop's or a counter's figures in place of sending for a coat. "Plans tried" ranks the plans, and lets you name, remove or open one. It keeps the best of your own plans, those that you've named and the six unnamed ones that were tried last, names any plan that leaves, and is the same in every tab.
- **Use the keyboard.** Tab to the hall, and a sight appears in the middle. The arrows move the hall under it, + and - zoom, Enter clicks, and Space starts and ends a drag.

## The rules that it keeps
An evening runs in *ticks*, 80 to a second, and in each a *controller* chooses how the loops turn and which coats move. Clerks take tickets together, in *rounds*. Skipping back or changing plans starts an evening afresh.

No proof covers the controls or the screen, so it's only tested that a click does what it should, and that what's been worked out is what's shown. It's also only tested that every coat comes back in the end.

These are **proved**, of every move that a controller could make (site/src/rules):
- A hook holds at most one coat. A coat that's been hung up is on exactly one hook, until it's handed back.
- A loop turns as a whole, so a turn moves every coat on it one place the same way. No other move turns a loop.
- A coat changes hooks only at a transfer point, when it's lined up with an empty hook.
- A guest is only ever handed their own coat. A coat comes off the rails only at the counter where its owner has handed in a ticket, and a ticket stands until then.
- Nobody is served, at any counter, while a ticket from an earlier round than theirs is overdue. That goes for a hurried coat too. Nothing is proved about the order of serving within a round, and a guest who's in line at one counter can be passed at another.
- Once a guest's ticket has been taken and their coat is at their counter, only such an overdue ticket can stop it being handed over. That the controller then does hand it over is only tested.

These are **proved** of every evening, whatever its plan and its crowd, and whatever the player builds or asks for (site/src/evening.stet):
- A loop turns by at most one hook in a tick, and never between ticks. The controller can't build anything.
- A ticket is overdue after 30 seconds of the evening's time.
- Clerks take no ticket while one is overdue, and none ever holds more than 300.
- A guest whose coat is on the rails goes home just when that coat is handed back. Nobody who has gone home has a coat on the rails or comes back, and the rails are empty when the hall closes.
- Nobody who has been told to go home is left in their seat. That each party is told at its time is only tested.
- A guest who's waiting to check in or to hand in a ticket has exactly one place in their counter's line. A guest's ticket is at the counter that they walked to.
- At each counter, tickets are taken in the order that the guests reached it. None is taken before its guest is there, or while someone who got there sooner is left in line.
- A guest who's waiting is exactly one of these: walking to a counter, in line, or with their ticket handed in. "Waiting" counts them all, and "In line" counts just those in line. A guest's story says "on the way" just when they're walking, and "in line" just when they are (page/status.stet). The numbers in the story, and the top bar's other figures, are only tested.
- Once the last guest has gone, the figures behind "Tonight" are those of the evening on show, however the hall came to close (page/status.stet). Their wording, and what stands under "Last time", are only tested.
- In an evening's figures, the loops' guests add up to the number served, and so do the counters'. The total time in line and the total fetch time add up to the total wait. An evening's longest wait, and its count of coats kept on, are only tested.
- Only the followed coat is ever hurried (world.stet), and only while it's on the rails. A new evening has none hurried, and nor does any evening of a trial (trial/rehearsal.stet). Hurrying never starts by itself, and ends by itself just when the coat is handed back. Starting or stopping it changes nothing else before the next tick. Nothing proves that a hurried coat comes sooner, and behind overdue tickets it can come later.

These are **proved** of one function each. That the rest of the program calls it at the right time, and acts on its answer, is only tested.
- When the clerks are asked for a round (crowd/crowd.stet), they take one unless a ticket that they hold is overdue or less than four seconds old. Its tickets are all the same age, and come from guests who have reached their counters. A clerk only stops at 300, or when the next guest isn't there yet.
- When guests are handed their coats, the count of long waits goes up by just those who reached the counter 30 seconds ago or more.
- When a ticket is taken, it names the loop that its coat is on. When the coat is handed back, its guest is counted once at that loop, with the time since the ticket was taken, and once at the ticket's counter, with the time in line before that. No other loop or counter changes.
- A report's overall counts and total wait, and each loop's and counter's figures, are the sums of its evenings', and its longest wait is the longest of theirs (trial/report.stet). Its averages are rounded to the nearest tenth of a second, halves up.
- An entry is picked to leave "Plans tried" just when the player hasn't named it, six or more unnamed ones were tried later, and either it's ready-made or another of the player's own ranks above it (trial/logbook.stet). Which of two plans ranks higher, and which plans are ready-made, is only tested. A listed plan that's tried again keeps its entry and its title, and becomes the latest tried. A new plan's numbered title is one that no entry has. A report is compared with the listed plan that was tried last before it.
- Adding an entry erases no other until the browser has said that the new one is stored, and each one that it erases is noted for the message that names it (page/listing.stet).
- The distance from a coat to a given *exit*, which is a counter or a transfer point on its loop, is right each way round (control/errand.stet). Choosing the exit is only tested.
- A loop's *sweep* brings every coat that it's planned for past one exit, and no sweep that turns back at most once is shorter (control/sweep.stet). Choosing its coats is only tested.
- A loop's last empty hook is kept for the oldest request. Checking coats in, passing them back to make room and combing them into bands never fill it. The check for room on the next loop refuses that hook to any other request, even a hurried one (control/errand.stet).
- A loop that's steered to bring a hook to a place is told to turn the shorter way, or to hold still if the hook is there (control/steering.stet). That a hurried coat's loop is steered like this is only tested.
- A followed coat's story is right about whether the coat is on the rails, and whether it's being hurried (page/status.stet).

The **compiler checks** that a trial's evenings reach nothing but a copy of the plan, that playing one builds nothing and sends nobody home early, and that trying a plan neither sends a command to the evening on show nor saves over the player's plan.

A proof says nothing about a tick that panics. These are **checked at run time**, and panic if they're false: that no guest arrives twice, that a comb's transfer point is still there, that a report has four evenings and only its own plan's loops, and that there's a way from a guest's coat to some counter. Indexes and sums are checked too, wherever the compiler can't show that they're safe.

These are **only tested**:
- Every coat does come back in the end. The tests run the three plans at full size, small rails that are packed and joined at random, and a player who builds at random during the evening, each with and without hurrying. Even at one jammed counter, everyone is seated before the rush.
- The cloakroom takes as many coats as the page says that it has room for, unless a counter jams.
- A loop drops its other work to go straight for an overdue coat, and the next loop has an empty hook ready for it.
- A hurried coat takes the nearest way, finds an empty hook held out, and gives way to older overdue coats. That its button works by mouse, touch and keyboard, and is in view in windows from 320 by 568 and 568 by 320.
- A quiet spell gathers each delegation's coats into bands, unless the loops are very long.
- What may be built, that the cloakroom matches its plan, when an evening is played again, and that the page runs it at the chosen speed.
- That the player's plan is kept through a reload, Undo, Redo and a second tab.
- That a trial gives what its evenings do when they're watched, that its figures stay with its plan, and that any change of plan stops it. The ranking, the three slowest loops, the shading and what Look finds.
- That the list is kept through a reload, a second tab, a damaged entry and a browser that's full, and that each tab names the plans that leave it.
- That on the three ready-made plans, each guest of the first evening gets their coat at the same tick as was recorded, if no coat is hurried.
- That a finger sends a delegation home only by its own button, and that the figures, the delegations and the trials' panel fit windows from 320 pixels wide.
- That every button that's shown is whole and uncovered, whichever panels are open, in windows from 320 by 568 and 568 by 320. Dialogs, tooltips and passing messages aren't counted.
- That in a window over 860 pixels wide and at least 320 high, the whole hall is between the bars, and no button moves when the tool changes. In a narrower one, or while the Delegations button's list is open, the bars have more rows, and may cover some of the hall.
- Drawing, erasing, picking, panning and zooming, by mouse, touch and keyboard. The fingers are Chromium's simulated ones, and no real phone has been tried.
- The figures on the page, and that the picture shows the coats, guests, lamps, rails, transfer points and counters where they are. That the lamps differ from each other and from the coats is tested by their colors, and how easily a person tells them apart was judged by eye. The coats' tailoring, their swinging and hopping, and the floor have only been looked at. The tests' GPU is drawn in software, so the frame rate on a real one hasn't been measured.

## Where the brief was silent
- A request begins when a clerk takes the ticket, and is overdue 30 seconds later. Time in line makes nobody overdue. Clerks take tickets in rounds, up to 300 each, in the order that the guests reached the counter, and take none while one is overdue. Tickets from one round are the same age, so none of them holds up another.
- A guest is *in line* from the tick at which they reach the counter to collect their coat, until a clerk takes their ticket. "Waiting" counts those who are walking to a counter for their coats, in line, or have handed in their tickets, and "In line" counts only those who are in line. The waits on the page run from reaching the counter to getting the coat, and an evening's result says how many were 30 seconds or more. The average and the longest are rounded to the nearest second, but a wait of 29.9 isn't counted as 30.
- "Tonight" is always the result of the evening on show, from the moment that the hall closes, paused or not. When the doors open again, it stands under "Last time" until another evening closes.
- Loops that are joined are filled to two thirds between them, since coats need empty hooks to move. No party is sent to a counter whose loops are that full, or will be. If that's too little room, some guests from every delegation keep their coats on. So does a guest who has stood in line for 20 seconds, and finds no empty hook when their turn comes.
- A guest who's sent home while they're still arriving checks in as usual, and then goes straight back for their coat.
- Sorting needs a transfer point, so a loop that's joined to no other stays jumbled. Very long loops form only weak bands. On four nested loops as wide as the hall, about 64% of coats end the keynote beside one of their own delegation, against 94% or more on the ready-made plans.
- Erase anywhere on a counter's desk, or just beside it, takes only that counter, even where the desk lies across a loop or a transfer point. Where two desks overlap, it takes the one on top.
- What you build joins the evening at once. Coats can't be lifted off a rail, so erasing, undoing, redoing or changing plans plays the evening again on the new plan, up to the same moment or the start of the rush. So does building the first counter, or any change from another tab, which also clears this tab's Undo.

## The rules of a trial
These must always hold:
- A trial's figures depend on its plan alone, are what those evenings give when watched untouched, and are never shown as another plan's.
- Each guest served counts at exactly one loop and one counter, and their time in line and fetch time add up to their wait.
- Trying a plan changes neither the plan nor the evening on show.
- The best-ranked of the player's own plans leaves the list only if they remove it, and no plan leaves it without their being told.

And these are the details:
- *Fetch time* runs from when the ticket is taken. A loop's figures are of the coats that hung on it at that moment, and a counter's are of the guests that it served. A plan with no counter can't be tried, and a stopped trial leaves no report. Choosing the plan that's already there isn't a change, and doesn't stop a trial.
- Times are rounded to tenths, halves up, and each by itself. So time in line and fetch time may seem to miss the average wait by a tenth.
- A report is compared with the listed plan whose latest trial came last before its own. So that can change when a plan is removed, or tried again.
- Six shades divide the range from this plan's quickest loop to its slowest equally, so one shade can mean different times in two reports. The key gives both ends. A loop with no guests is dashed in gray, and the coats are dimmed. Of two loops that are equally slow, the one built first is numbered first.
- Plans are ranked by fewest coats kept on, then by the shorter average wait before rounding, then by which was first tried.
- The player's *own* plans are all but the ready-made ones, whatever they're named. Their best counts as one of the six if it's unnamed and was tried that lately. Once a better one is tried it's like any other, so one trial can push two plans off the list.
- A plan's number counts the trials, so there can be gaps. A name can't be blank, and two entries may be given the same one.
- The message that a plan has left the list is at the top of the panel, until the panel is closed or this tab's next trial ends. Every open tab has it, and also names a plan that was removed in another tab.
- A plan that couldn't be stored isn't listed, and pushes no other out. Its report lasts until you leave it.
- If two tabs change the same entry within a moment of each other, the later change wins.
- "Fold" shrinks a report to its key, and keeps the shading. In a window of 860 pixels or less, the unfolded panel takes the place of the notes, and of the buttons that aren't for building or trying. At a height of 760 or less, it takes the place of them all, and folding brings back just those two kinds. The open list of delegations hides it. In a wider window of 640 or less in height, the unfolded panel hides the delegations or their button, and at 580 or less the folded one does too.

## The rules of hurrying
These must always hold:
- Only the followed coat is hurried, and only while it's on the rails. Hurrying ends when the coat is handed back, when the player stops it or stops following that coat, or when the evening starts again. It isn't saved, and isn't a step for Undo.
- Its owner walks, takes their turn in line and counts in the figures like anyone else.
- No trial is hurried, and an evening in which no coat is hurried gives the same figures as ever.
- Whatever the player hurries, every guest gets their own coat back.

Hurrying was asked for without exceptions, but two older rules outrank it:
- **An overdue request is served ahead of newer ones.** While a ticket from an earlier round is overdue, the hurried coat isn't handed over, even at the counter, and its story says why. It moves only on the loops that those overdue coats aren't using. It does go ahead of its own round, overdue or not.
- **A loop's last empty hook is for the oldest request,** or some coats might never get out. If that's all that the next loop has, the hurried coat waits for room, and the loops go on with their usual work to make some.

And these are the details:
- "The nearest transfer point that leads there" is the nearest of those that are on a way with the fewest transfers, and whose next loop has room.
- The next loop takes no other wanted coat until the hurried one has crossed, unless an older ticket is overdue. Wanted coats still leave both loops if they happen to line up.
- Clicking the same coat again, skipping ahead, trying the plan or building a piece doesn't end hurrying. Whatever plays the evening again does.
- In a window of 640 pixels or less in height, or 760 if it's 860 or less in width, the story and its button take the place of the other notes while the coat is on the rails. Whatever hides the notes hides the button too, and hurrying goes on.

## The code
It's all in site/src. Start with evening.stet, which runs one tick.

| | |
|-|-|
| rules/ | The rails and the cloakroom, in whole numbers. Nothing else can move a coat. |
| control/ | The controller, which fetches, hurries, stows and combs by asking the cloakroom for moves. |
| crowd/ | The made-up guests, and their lines. agreement.stet says how they match what the cloakroom holds. |
| plan/ | Floor plans, and turning strokes into pieces of them. |
| trial/ | Evenings that are played unseen, their report, and the rules of the list. |
| scene/ | The picture and its shaders. It reads the evening and never changes it. |
| page/ | The controls. world.stet joins them to the evening and the scene. |

The page uses Stet's look, icons, gestures, undo, shortcuts, dialog, toasts, tooltips and, for a report's tables, data_table. It leaves extra/zoomable, which scales markup inside a frame. Here the shaders draw the hall afresh at each zoom, and a drag has to be able to draw, so it uses extra/gestures directly. The list of delegations isn't a dialog's Sheet, which would block the hall, or a menus Popover, which would close as soon as a finger moved the hall. The trials' panel is neither, for the same reasons, and isn't one of extra/panes, which would resize the hall. The plans tried are a plain list and not a table, since their order is fixed and each is mostly buttons. The message that one has left isn't a toast, which would either go unseen, since a trial ends by itself, or stay over the buttons. The plans are kept as Storage's files, and not by storage.records, which goes on showing a change that it couldn't save.
