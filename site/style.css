/* In order: the parts as the roomy layout has them, smaller type for less room, the other layouts,
   and touch screens. To learn which panel shows when, start at "The layouts". */
@import "stet/look";
@palette { color: #c9a15a }

:root {
  --font-size: 14px;
  --font-heading: "Iowan Old Style", Palatino, Georgia, serif;
  --brass: #d9b570;
  --dim: #a3a6ba;
  --night: #07080f;
}

/* ## The parts */

html, body { height: 100%; margin: 0; overflow: hidden; background: var(--night); }
canvas { position: fixed; inset: 0; width: 100%; height: 100%; touch-action: none; cursor: grab; }
.sight, .sight-keys { position: fixed; left: 50%; translate: -50% -50%; margin: 0; pointer-events: none; }
.sight {
  top: 50%; width: 22px; height: 22px; border: 2px solid white; border-radius: 50%;
  background: radial-gradient(white 1.5px, transparent 2px); box-shadow: 0 0 0 2px var(--night);
}
.sight-keys { top: 78%; padding: 4px 10px; border-radius: 6px; background: rgb(12 14 26 / 0.85); }
.no-gpu { position: fixed; top: 45%; left: 50%; translate: -50%; }

/* The bars. Their height is in lens.stet too. */
.bar {
  position: fixed; left: 0; right: 0; box-sizing: border-box; min-height: 62px; padding: 6px 18px;
  display: flex; align-items: center; justify-content: space-between; gap: 6px 20px;
  background: rgb(7 8 15 / 0.88);
}
.bar.top { top: 0; }
.bar.bottom { bottom: 0; }
h1 {
  margin: 0; color: var(--brass); font: 400 1.35rem var(--font-heading);
  letter-spacing: 0.12em; text-transform: uppercase; white-space: nowrap;
}

.timeline { display: flex; flex: 0 1 26rem; gap: 6px; }
.timeline button { display: grid; grid-template-columns: 1fr; flex: 1; gap: 5px; padding: 6px 0; color: var(--dim); text-align: center; }
.timeline button:hover, .timeline button[aria-current="true"] { color: white; }
.gauge { display: block; height: 3px; border-radius: 2px; background: #2a2d42; }
.gauge span { display: block; height: 100%; border-radius: 2px; background: var(--brass); }

.figures { display: flex; flex-shrink: 0; align-items: end; gap: 22px; margin: 0; text-align: right; }
.figures dt, aside h2 {
  margin: 0; color: var(--dim); font: 500 0.7rem var(--font-sans); letter-spacing: 0.08em; text-transform: uppercase;
}
.figures dd { margin: 0; font-size: 1.25rem; line-height: 1.3; font-variant-numeric: tabular-nums; }
.figures .alarm dt, .figures .alarm dd { color: #ff6b5e; }

/* The panels in the hall's corners. The notes let the pointer through to it. */
main { --under-top-bar: 78px; }
aside { position: fixed; top: var(--under-top-bar); padding: 10px 12px; border-radius: 6px; background: rgb(12 14 26 / 0.85); }
.notes { left: 18px; box-sizing: border-box; width: 19rem; padding-bottom: 0; pointer-events: none; }
.notes p { margin: 2px 0 12px; line-height: 1.35; }
.notes .caption { font: italic 1.03rem/1.3 var(--font-heading); }
.lamp-key { display: flex; flex-wrap: wrap; gap: 2px 14px; margin: -4px 0 12px; padding: 0; list-style: none; color: var(--dim); font-size: 0.85rem; }
.lamp-key li { display: flex; align-items: center; gap: 6px; margin: 0; white-space: nowrap; }
.lamp { box-sizing: border-box; width: 10px; height: 10px; border: 2px solid; border-radius: 50%; box-shadow: 0 0 0 2px black; }

/* The heading and the story have room for two lines each, so that the button holds still. */
.followed:has(.hurry) { display: grid; grid-template-rows: auto 1fr auto; min-height: var(--followed-height, 7.6rem); }
.followed:has(.hurry) .story { margin-bottom: 4px; }
.hurry { width: 9rem; height: 36px; min-height: 0; margin-bottom: 10px; pointer-events: auto; }

.delegations { right: 18px; display: grid; grid-template-columns: auto auto; gap: 0 14px; }
.delegations h2 { grid-column: 1 / -1; margin-bottom: 4px; }
.delegations .name {
  display: flex; align-items: center; justify-content: start; gap: 7px; min-height: 0; padding: 2px 0;
  color: #cfd1de; font-size: 0.85rem;
}
.delegations .name[aria-current="true"] { color: white; text-decoration: underline var(--brass) 2px; text-underline-offset: 4px; }
.send, .tap-hint { grid-column: 1 / -1; box-sizing: border-box; height: 36px; min-height: 0; margin: 8px 0 0; }
.send { padding: 0 8px; font-size: 0.72rem; }
.tap-hint { display: none; align-content: center; color: var(--dim); font-size: 0.8rem; }
@media (hover: hover) {
  .delegations .name:hover { color: white; }
}
.swatch { width: 9px; height: 9px; border-radius: 2px; }

canvas.drafting { cursor: crosshair; }
.hint { flex: 1; margin: 0; color: var(--dim); font-size: 0.85rem; line-height: 1.2; white-space: normal; }
.bar .segmented { background: #171a2b; }
.bar .segmented [aria-pressed="true"] { background: var(--brass); color: #14110a; }
.notes .advice { color: #9cc4ff; }
.toasts { --toasts-inset: auto 18px 104px auto; }
.plans { display: flex; }
.building, .watching { display: contents; }
.list-opener { display: none; }
.bar.bottom { column-gap: 8px; white-space: nowrap; }

/* The trial's buttons stand on the bottom bar, and are 30 pixels high. */
.trial-buttons { --width: 7.6rem; position: absolute; right: 18px; bottom: 100%; display: flex; gap: 6px; }
.trial-buttons button { width: var(--width); height: 30px; min-height: 0; padding: 0; background: #171a2b; }
.trial-buttons progress { position: absolute; left: 4px; bottom: 1px; width: calc(var(--width) - 8px); height: 4px; pointer-events: none; }

/* Its panel stands on them, and may grow until it's about 10 pixels short of the delegations. Those
   are at most 177 pixels high, or 224 with the button that sends one home. 100% is the bottom bar. */
main { --room-for-delegations: 186px; --room-with-send-button: 234px; }
main:has(.send) { --room-for-delegations: var(--room-with-send-button); }
.trial-panel {
  --over-trial-buttons: 34px;
  position: absolute; right: 18px; bottom: calc(100% + var(--over-trial-buttons)); display: flex; flex-direction: column;
  max-height: calc(100dvh - 100% - var(--over-trial-buttons) - var(--room-for-delegations) - var(--under-top-bar));
  box-sizing: border-box; width: 21.5rem; margin: 0; padding: 0;
  border: 1px solid #2a2d42; border-radius: 6px; background: #0c0e1a; font-size: 0.85rem; white-space: normal;
}
.trial-panel header { display: flex; align-items: center; gap: 2px; padding: 2px; }
.trial-panel h2:first-child { margin-left: 10px; }
.trial-panel h2 {
  flex: 1; margin: 0; overflow: hidden; color: var(--brass); font: 400 1.05rem var(--font-heading);
  text-overflow: ellipsis; white-space: nowrap;
}
.trial-panel > p { margin: 0 12px 4px; line-height: 1.3; }
.shade-key { display: flex; align-items: center; gap: 5px; margin: 0 12px 4px; color: var(--dim); font-size: 0.75rem; white-space: nowrap; }
.ramp { display: flex; flex: 1; }
.ramp span { flex: 1; height: 8px; }
.unused { width: 15px; margin-left: 6px; border-top: 2px dashed; }
.other-plan, .losses { color: #9cc4ff; overflow-wrap: anywhere; }
.scroller { display: grid; grid: auto-flow max-content / 100%; gap: 10px; padding: 0 12px 10px; overflow-y: auto; scrollbar-width: thin; outline-offset: -2px; }
.folded .scroller { display: none; }
.trial-panel table { --row-background: #0c0e1a; font-size: 0.8rem; }
.trial-panel :is(th, td) { height: auto; padding: 1px 3px; background: none; }
.trial-panel th { font-size: 0.72rem; line-height: 1.15; white-space: normal; }
.slowest { display: grid; grid-template-columns: repeat(3, 1fr); gap: 3px 4px; }
.slowest h3 { grid-column: 1 / -1; margin: 0; color: var(--dim); font: 500 0.72rem var(--font-sans); }
.slowest button { justify-content: start; gap: 4px; height: auto; min-width: 0; padding: 3px 4px; background: #171a2b; line-height: 1.15; text-align: left; }
.slowest button:disabled { opacity: 1; background: none; }
.slowest button[aria-current="true"] { box-shadow: inset 0 0 0 1px white; }
.slowest small { display: block; color: var(--dim); font-size: 0.62rem; }
.rank { flex: none; width: 18px; border-radius: 50%; background: white; color: black; font: 700 12px/18px var(--font-sans); text-align: center; }
.pin {
  position: fixed; translate: 0 -100%; width: 22px; border-bottom-left-radius: 0;
  box-shadow: 0 0 0 2px black; font-size: 14px; line-height: 22px; pointer-events: none;
}
.overall th { max-width: 8rem; overflow-wrap: anywhere; }
.scroller p { margin: 0; line-height: 1.3; }
.entries { margin: 0; padding: 0 0 0 1.7em; }
.entries li { margin: 0; padding: 7px 0; border-top: 1px solid #2a2d42; }
.entries li::marker, .pieces { color: var(--dim); }
.entries h3 { display: inline; margin: 0 8px 0 0; font: 600 0.95rem var(--font-sans); overflow-wrap: anywhere; }
.actions { display: flex; flex-wrap: wrap; gap: 4px; margin-top: 5px; }
.actions button { padding: 0 8px; background: #171a2b; }

main dialog { background: #12152a; overflow-wrap: anywhere; }
dialog.help { width: min(38rem, 92vw); max-width: none; }
.help .shortcuts { display: grid; grid-template-columns: repeat(auto-fit, minmax(13rem, 1fr)); gap: 0 24px; }
.help :is(h2, h3) { color: var(--brass); font-weight: 400; }
.help h2 { outline: none; }
.help li { margin-bottom: 6px; }

/* ## Smaller type for less room, in any layout */

@media (width <= 1260px) {
  h1 { font-size: 1rem; }
  .timeline { flex-basis: 15rem; }
  .figures { gap: 14px; }
  .hint { font-size: 0.78rem; }
  .tools span { display: none; }
  .notes { width: 14.5rem; font-size: 0.85rem; }
  .notes .caption { font-size: 0.9rem; }
  .lamp-key { column-gap: 8px; font-size: 0.75rem; }
}

@media (width <= 1260px), (height <= 440px) {
  .delegations h2 { font-size: 0.6rem; }
  .delegations .name { padding: 0; font-size: 0.72rem; }
}

/* The figures shrink, and the hint gets a row to itself before the buttons squeeze it into a column. */
@media (width <= 1060px) {
  .figures { flex-shrink: 1; gap: 10px; }
  .figures dt { font-size: 0.58rem; letter-spacing: 0; }
  .figures dd { font-size: min(1rem, 4.2vw); }
  .bar.bottom { flex-wrap: wrap; }
  .hint { order: -2; flex-basis: 100%; text-align: center; font-size: 0.8rem; }
}

/* ## The layouts

   There are five, and everything shows unless this table says that it's hidden.

   Layout  Width    Height   The delegations  A folded panel hides    An unfolded panel hides
   ------  -------  -------  ---------------  ----------------------  --------------------------
   Roomy   861 up   641 up   in their corner  nothing                 nothing
   Short   861 up   401-640  in their corner  them, up to 580 high    them
   Low     861 up   to 400   behind a button  that button             that button
   Narrow  to 860   761 up   behind a button  nothing                 the extras
   Small   to 860   to 760   behind a button  the extras              the extras and .building

   The panel is the trials'. The extras are the notes, the Delegations button, the ready-made plans
   and .watching. Toolbar says what's in .building and .watching, and no rule depends on their order.

   Delegations that are behind a button come first once they're open. They hide the panel and
   .building, and up to 640 high the notes and .watching too.

   Page, in app.stet, says what's open by these classes on <main>:
   .delegations-open  The player has opened them, which only matters if they're behind a button.
   .panel-open        The panel is open, folded or not.
   .panel-unfolded    It's open, and isn't folded.
   .panel-in-front    It's open, and the delegations aren't. */

/* Roomy is as the parts are above. */

/* Short: there isn't room for the panel under the delegations, and with less height, not even folded. */
@media (width >= 861px) and (400px < height <= 640px) {
  .panel-unfolded .delegations { display: none; }
  @media (height <= 580px) {
    .panel-open .delegations { display: none; }
  }

  .trial-panel { --room-for-delegations: 0px; }
}

/* Low, Narrow and Small: the delegations open in the bottom bar, so that they cover little of the hall. */
@media (width <= 860px), (height <= 400px) {
  main:not(.delegations-open) .delegations { display: none; }
  .delegations-open :is(.building, .trial-panel) { display: none; }
  @media (height <= 640px) {
    .delegations-open :is(.notes, .watching) { display: none; }
    .delegations-open .list-opener { position: absolute; right: 8px; bottom: 4px; }
  }

  .list-opener { order: 1; display: flex; flex-direction: column; gap: 2px; padding: 0 2px; font-size: 0.58rem; }
  .list-opener svg { width: 18px; height: 18px; }
  .delegations {
    --finger-height: 30px;
    position: static; flex-basis: 100%; align-items: center; gap: 0 6px; padding: 0 4px; background: none;
    grid-template-columns: repeat(auto-fill, minmax(5.9rem, 1fr));
  }
  .delegations h2 { margin: 0; }
  .send { justify-self: start; padding: 0 14px; font-size: 0.85rem; }

  /* The hint keeps the button's place, or the names would move from under a finger. */
  .tap-hint { display: block; visibility: hidden; }
}

/* Low: the button has the delegations' corner, and gives way to the panel as they would. */
@media (width >= 861px) and (height <= 400px) {
  .panel-in-front .list-opener { display: none; }

  .trial-panel { --room-for-delegations: 0px; }
  .list-opener { flex-direction: row; gap: 6px; height: 36px; min-height: 0; padding: 0 10px; background: #171a2b; font-size: 0.85rem; }
  main:not(.delegations-open) .list-opener { position: fixed; top: var(--under-top-bar); right: 18px; }
  .delegations-open .bar.bottom { padding-block: 6px; }
}

/* Narrow and Small: the bars have several rows, and the notes and the panel span the window. */
@media (width <= 860px) {
  .panel-in-front.panel-unfolded :is(.notes, .list-opener, .plans, .watching) { display: none; }

  .bar { flex-wrap: wrap; justify-content: center; padding: 6px 8px; }
  .bar.bottom { column-gap: 4px; }
  .timeline { flex-grow: 1; }
  .figures { flex-basis: 100%; justify-content: space-between; gap: 6px; text-align: center; }
  .plans { order: -1; }
  .notes { top: 128px; left: 8px; right: 8px; width: auto; }
  .toasts { --toasts-inset: auto 8px 176px 8px; }

  /* The trial's buttons share the hint's row. */
  .hint { flex-basis: calc(100% - 7.5rem); font-size: min(0.8rem, 3.3vw); line-height: 1.15; }
  .trial-buttons { --width: 3.4rem; position: relative; inset: auto; order: -2; gap: 4px; }
  .trial-buttons button { height: 36px; padding: 0 5px; font-size: 0.7rem; line-height: 1.1; white-space: normal; }

  /* The panel stays under the keyboard's sight, which is halfway down. */
  .trial-panel { right: 0; bottom: 100%; width: min(100%, 27rem); max-height: calc(47dvh - 100%); }
  .trial-panel.folded { max-height: none; }
  .trial-panel header button { height: 34px; min-height: 0; }
  .panel-open .building > .icon { width: 36px; min-width: 0; }
}

/* Small: the panel has to be folded for even the building tools to show. */
@media (width <= 860px) and (height <= 760px) {
  .panel-in-front :is(.notes, .list-opener, .plans, .watching) { display: none; }
  .panel-unfolded .building { display: none; }

  .panel-in-front.panel-unfolded .bar.bottom { min-height: 0; padding: 0; }
  .trial-panel { max-height: 42dvh; }

  /* On a phone that's on its side, the panel is right of the sight, and stops short of the top bar's 92 pixels. */
  @media (aspect-ratio >= 3/2) {
    .trial-panel { width: min(50vw - 12px, 21.5rem); max-height: calc(100dvh - 110px); }
  }
}

/* In all but Roomy and Narrow, a coat that can be hurried has the notes to itself, or its button
   would be under the bottom bar. */
@media (height <= 640px), (width <= 860px) and (height <= 760px) {
  .notes:has(.hurry) > :not(.followed) { display: none; }
  .notes:has(.hurry) { z-index: 1; }

  /* On a phone that's on its side, the top bar is lower, and the heading and the story take a line each. */
  @media (520px <= width <= 860px) and (height <= 480px) {
    .notes:has(.hurry) { --followed-height: 0; top: 92px; padding-top: 2px; }
  }
}

/* ## Touch screens, whose buttons are larger. They show the same panels. */

@media (pointer: coarse) {
  .delegations .name { min-height: var(--finger-height, 24px); }

  /* The hint stands in for the button that sends a delegation home, so there's always room for that. */
  .tap-hint { display: block; visibility: visible; }
  main { --room-for-delegations: var(--room-with-send-button); }

  /* The buttons need the bar's whole width. They keep to one row, and the hint is a line above them,
     so that the bar stays as low as the lens expects. */
  @media (861px <= width <= 1479px) {
    .bar.bottom { flex-wrap: nowrap; column-gap: 2px; padding-block: 16px 2px; }
    :is(.building, .watching) > .icon { flex-shrink: 1; min-width: 36px; }
    .hint { position: absolute; inset: 1px 0 auto; text-align: center; font-size: 0.75rem; }
  }

  @media (861px <= width <= 1060px) {
    .bar.bottom { padding-inline: 8px; }
    .plans button { padding-inline: 5px; font-size: 0.8rem; }
  }

  /* The ready-made plans would run off both edges. */
  @media (width <= 340px) {
    .plans button { padding-inline: 8px; }
  }
}
