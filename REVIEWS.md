# Reviews

## 2027-01-09, at 1c948ff
Two bugs, both in what the page shows. No coat was lost or stuck, no saved work was lost without warning, and nothing panicked.

### Bugs, worst first
**1. "Tonight" can give an earlier evening's result, even one from another plan.**
- Input: Let evening 1 finish on the Rainbow. In evening 2, choose the Peacock, press Pause, and skip to "Keynote". Send all twelve delegations home, and skip to "The rush". The hall closes during the skip.
- Right: "Tonight" gives this evening's result: "10,000 coats went home. The average wait was 16 s, and the longest 41 s. None overdue. 394 guests waited 30 s or more." The player judges their plan by it.
- Seen: Under "Evening 2" and "The last guest has gone", "Tonight" gives the Rainbow's evening 1: "7,900 coats went home. The average wait was 186 s, and the longest 272 s. 3,222 overdue. 7,437 guests waited 30 s or more." Meanwhile the top bar's average is 16 s. It stays so while the page is paused, and Play puts it right.

**2. On a touch screen that's 1280 pixels wide, the bottom bar covers the front of the hall.**
- Input: Open the page at 1280 by 720 or 1280 by 800 with a touch screen, as on a tablet on its side. In a test, that's `open_hall(has_touch_screen: true)` and `resize(1280, 720)`.
- Right: The whole hall shows between the bars, and the hint takes a few lines. That's what a mouse gets at this size, and a finger at 1180 or 1440 wide, where the bar is about 62 pixels high.
- Seen: The hint is a column of twelve lines, and the bar is 216 pixels high. At 1280 by 720 it covers the whole auditorium, two of the Peacock's nine counters and most of their feathers. "How it works" runs 6 pixels off the right edge, and the buttons move when another tool is chosen (the bar is 165 high with Loop, and 182 with Erase). It's the same at 1261 wide, and milder at 1061 (up to 137) and 1366 (up to 97).

### For the owner to decide
README.md gives the rule behind each of these, so they aren't counted as bugs.
- **Once a ticket is overdue, hurrying often does little, and can make a coat later.** The ticket says that a hurried coat comes first, but the brief's rule on overdue requests was kept above it. On the Rainbow's evening 1, twelve coats hurried 10 s into the rush each came within 12 s. At 30 s, Coat 5,420 takes 116 s left alone and 134 s hurried. At 45 s, Coat 7,985 takes 189 s alone and 192 s hurried. That's the long watch that the ticket set out to end. Should a hurried coat pass overdue ones?
- **"Room for" can promise far more than a plan takes.** Keep only the Peacock's two leftmost counters: there's room for 10,899, yet 2,196 guests keep their coats on in evening 1. With just the leftmost it's 999, so a second counter makes it worse. The page's only advice is "Build more". Should it say that a counter has jammed?
- **Choosing the plan that's already there throws away the rush so far.** 45 s into the Rainbow's rush, hurry a coat and press "Rainbow". The evening goes back to the start of the rush, the coat is let go, and there's nothing to undo. README.md says that for a trial this "isn't a change". Should it leave the evening alone too?

### What was tried
- Sixty evenings of ten thousand guests, on random plans and on ready-made ones with pieces added and erased. One coat after another was hurried, while pieces were built and guests and delegations were sent home. Every hall closed, every coat came back, and no hurried coat passed an older overdue ticket.
- Eighty-four coats on the three ready-made plans, each timed with and without hurrying.
- A crammed plan (73 loops, 1,513 transfer points and 232 counters), thirteen nested loops as wide as the hall with one counter, and the Peacock with 1, 2, 3, 5 and 8 counters.
- About 3,000 random strokes, some straight or outside the walls. Each loop that was accepted was the same after being saved and read back.
- On the page: a browser that's full, shortcuts inside dialogs, a long name with markup and an emoji, a reload, and 80 random steps.
- In Chromium, with no GPU: two tabs trying one plan at once, one tab changing the plan during the other's trial, and taps on "Hurry this coat" in windows from 320 by 454 and 568 by 260.
- Not tried: a real GPU, a real touch screen, or any other browser.
