# Reviews

## 2027-01-09, at 1c948ff
Two bugs, both in what the page shows. No coat was lost or stuck, no saved work was lost without warning, and nothing panicked.

### Bugs, worst first
**1. "Tonight" can give an earlier evening's result, even one from another plan.**
- Input: Let evening 1 finish on the Rainbow. In evening 2, choose the Peacock, press Pause, and skip to "Keynote". Send all twelve delegations home, and skip to "The rush". The hall closes during the skip.
- Right: "Tonight" gives this evening's result: "10,000 coats went home. The average wait was 16 s, and the longest 41 s. None overdue. 394 guests waited 30 s or more." The player judges their plan by it.
- Seen: Under "Evening 2" and "The last guest has gone", "Tonight" gives the Rainbow's evening 1: "7,900 coats went home. The average wait was 186 s, and the longest 272 s. 3,222 overdue. 7,437 guests waited 30 s or more." Meanwhile the top bar's average is 16 s. It stays so while the page is paused, and Play puts it right.

**2. On a touch screen that's 1280 pixels wide, the bottom bar covers the front of the hall.**
- Input: Open the page at 1280 by 720 or 1280 by 800 with a touch screen, as on a tablet on its side. In a test, that's `open_hall(has_touch_screen: true)` and `resize(1280, 720)`.
- Right: The whole hall shows between the bars, and the hint takes a few lines. That's what a mouse gets at this size, and a finger at 1180 or 1440 wide, where the bar is about 62 pixels high.
- Seen: The hint is a column of twelve lines, and the bar is 216 pixels high. At 1280 by 720 it covers the whole auditorium, two of the Peacock's nine counters and most of their feathers. "How it works" runs 6 pixels off the right edge, and the buttons move when another tool is chosen (the bar is 165 high with Loop, and 182 with Erase). It's the same at 1261 wide, and milder at 1061 (up to 137) and 1366 (up to 97).

### For the owner to decide
README.md gives the rule behind each of these, so they aren't counted as bugs.
- **Once a ticket is overdue, hurrying often does little, and can make a coat later.** The ticket says that a hurried coat comes first, but the brief's rule on overdue requests was kept above it. On the Rainbow's evening 1, twelve coats hurried 10 s into the rush each came within 12 s. At 30 s, Coat 5,420 takes 116 s left alone and 134 s hurried. At 45 s, Coat 7,985 takes 189 s alone and 192 s hurried. That's the long watch that the ticket set out to end. Should a hurried coat pass overdue ones?
- **"Room for" can promise far more than a plan takes.** Keep only the Peacock's two leftmost counters: there's room for 10,899, yet 2,196 guests keep their coats on in evening 1. With just the leftmost it's 999, so a second counter makes it worse. The page's only advice is "Build more". Should it say that a counter has jammed?
- **Choosing the plan that's already there throws away the rush so far.** 45 s into the Rainbow's rush, hurry a coat and press "Rainbow". The evening goes back to the start of the rush, the coat is let go, and there's nothing to undo. README.md says that for a trial this "isn't a change". Should it leave the evening alone too?

### What was tried
- Sixty evenings of ten thousand guests, on random plans and on ready-made ones with pieces added and erased. One coat after another was hurried, while pieces were built and guests and delegations were sent home. Every hall closed, every coat came back, and no hurried coat passed an older overdue ticket.
- Eighty-four coats on the three ready-made plans, each timed with and without hurrying.
- A crammed plan (73 loops, 1,513 transfer points and 232 counters), thirteen nested loops as wide as the hall with one counter, and the Peacock with 1, 2, 3, 5 and 8 counters.
- About 3,000 random strokes, some straight or outside the walls. Each loop that was accepted was the same after being saved and read back.
- On the page: a browser that's full, shortcuts inside dialogs, a long name with markup and an emoji, a reload, and 80 random steps.
- In Chromium, with no GPU: two tabs trying one plan at once, one tab changing the plan during the other's trial, and taps on "Hurry this coat" in windows from 320 by 454 and 568 by 260.
- Not tried: a real GPU, a real touch screen, or any other browser.

## 2027-01-09, a second look, at 8951169
Four more bugs: one on a large phone, and three in the building tools. Undo takes back each of those three. No coat was lost or stuck, and nothing panicked. The code hasn't changed since the review above, so its bugs and questions are still open.

Places are in pixels from the top left of a window of 1170 by 742, with the view unmoved, as `open_hall()` gives it.

### Bugs, worst first
**1. On a large phone on its side, the trial's buttons cover "Send the Knitters home", and take its taps.**
- Input: Open the page with a touch screen at 915 by 412. Skip to "Keynote", tap "Knitters", and then tap the button that appears under the list.
- Right: The button can be read, and the Knitters leave their seats. A finger has no other way to send them, and the ticket on the line at the counters asks for that "in a window of any width". It works at 844 by 390.
- Seen: "Try this plan" and "Plans tried" lie over nearly all of it, and hide its words. A tap left of its middle starts a trial, a tap right of its middle opens the list, and "Waiting" stays at 0. Those taps do the same at 896 by 414 and 932 by 430, and its middle is covered at 874 by 402 and 926 by 428 too. With less height, as under a browser's own bar (915 by 356 or 896 by 364), the list of delegations also covers Pause, Play and the other two speeds. A folded report covers half or more of the twelve names at all of these sizes.

**2. A long, thin loop can lose half of what was drawn, without a word.**
- Input: On the bare floor, with Loop, drag through (225, 360), (945, 360), (945, 320), (585, 335) and (225, 320), and let go at (225, 330). That's an outline 720 pixels long and 25 wide at its waist, which stops 30 short of where it began.
- Right: The whole outline becomes a loop, since a loop closes itself when the hand stops short. Letting go 5 pixels later, at (225, 335), gives one from x = 234 to 933, with 995 hooks.
- Seen: Only the right half is built, from x = 630 to 926, with 435 hooks. The whole line showed until the button was let go, and there's no message. Three sides of a box 80 meters by 30 lose half in the same way, if one side bows in by 5 meters.

**3. Erasing the end of a counter erases its whole loop.**
- Input: On the Peacock, with Erase, click (572, 440). That's on the left end of the middle counter's desk, which is drawn from about x = 570 to 598.
- Right: Just the counter goes, as it does at (574, 440). The hint says "Click a piece to remove it", and the click is on the desk.
- Seen: The feather's outer loop goes, with its counter and nine transfer points. "Room for" falls from 10,899 to 9,688, and four loops are stranded. About 15% of the desks' area does this, on each of the three ready-made plans. A mouse shows the loop in red beforehand, but a finger can't hover.

**4. A click between two loops can join a different pair.**
- Input: On the bare floor, with Loop, click twice at (477, 329) and twice at (693, 329). That makes two nests, with bare floor between them from about x = 562 to 608. With Transfer, click (573, 329).
- Right: The two outer loops are joined, as they are by a click at (585, 329). The hint says "Click between two loops", and those are the two that the click is between.
- Seen: The left nest's outer loop is joined to its own inner loop, and the nests stay apart. It's the same at x = 564, 570 and 576, and at 594 and 600 the right nest is joined to itself. So only about the middle third of the gap works. Here too, a mouse shows it beforehand.

### For the owner to decide
- **The player's best plan can be lost for good, and they're never asked.** Add a circle to the Peacock and try it, and then try five slower plans. "Plan 1" ranks first. Open it, choose the Rainbow, and try that. Nothing is asked, since "Plan 1" was listed, and then the trial pushes it off the list with no message. After a reload it's nowhere. Each step is as the ticket on trials says. Should the page say when a plan leaves the list, or keep the one that ranks first?
- **Very long loops hardly form bands.** Nest four loops of about 180 by 65 meters, join each to the next, and give the outermost four counters. Over the keynote, the share of coats that have one of their own delegation on the next hook goes from 58% to just 64%. The ready-made plans reach 94% or more. With eight such loops and one counter, it falls from 74% to 69%. README.md says without exception that a quiet spell gathers the coats into bands. Is this a fair price for long loops?

### What was tried
- The built site in Chromium, at 30 sizes with a touch screen and 13 with a mouse. At each, the middle of every button outside a scrolling panel was checked for being covered or out of the window, with a coat followed, a report open or folded, the list open and, by touch, a delegation tapped. Nothing covered a button with a mouse, or at 860 pixels wide or less.
- 168 evenings of ten thousand guests, on hand-made kinds of plan: chains of up to 168 circles, loops as wide as the hall, and 150 random rows of nests, some with counters on inner loops. Every hall closed, the slowest after 54 minutes of the evening's time.
- The gap that README.md names, of being passed at another counter. On the Rainbow's evening 1, it happened to 1,392 guests who had already waited 30 s, and the worst was passed by 115. The owner has ruled that time in line makes nobody overdue, so it isn't listed above.
- Leaving the page and coming Back after another tab had built, or had removed an entry. Both changes were picked up.
- Starting and stopping a trial 25 times, which left no worker behind, and trying a plan with the server gone, which says so and works once it's back.
- Redo after a refused piece and after choosing the same plan, shortcuts with nothing focused, and a stroke that ends over a panel.
- About 1,200 random steps in two tabs, with mouse, finger and keys, changing the plan or the tool in the middle of a stroke, in windows from 200 by 100 to 2560 by 1440. Both tabs ended with the same figures.
- Not tried: a real GPU, a real phone, or any other browser. A phone's own fonts may shift the sizes in bug 1.
