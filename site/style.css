@import "stet/look";
@palette { color: #9c2f1c; gray: warm }

:root {
  /* One of the stage's units. layout.stet fits the picture to the window in the same way. */
  --unit: min(100vw / 1440, 100dvh / 900);
  --font-sans: "Iowan Old Style", Palatino, "Palatino Linotype", Georgia, "Liberation Serif", serif;
  --font-heading: var(--font-sans);
  --paper: #f4e6c6;
  --ink: #33200f;
  --faded-ink: #6d5234;
}

html, body { margin: 0; height: 100%; overflow: hidden; background: #24130b; }
canvas { position: fixed; inset: 0; width: 100%; height: 100%; max-width: none; touch-action: none; }
canvas:focus-visible { outline: 2px solid #e2bd76; outline-offset: -2px; }
canvas.can-grab { cursor: grab; }
canvas.can-grab:active { cursor: grabbing; }
.notice { position: fixed; inset: 40% 0 auto; text-align: center; color: var(--paper); }

.stage {
  position: fixed;
  inset: 0;
  margin: auto;
  width: calc(1440 * var(--unit));
  height: calc(900 * var(--unit));
  line-height: 1.2;
  color: var(--ink);
  pointer-events: none;
  user-select: none;
}
.stage small { display: block; font-size: 0.78em; color: var(--faded-ink); }

/* The sign. Its place and size are under "Layouts", as the card's are. */
.caption {
  position: absolute;
  translate: -50%;
  width: max-content;
  margin: 0;
  text-align: center;
  color: var(--paper);
  background: #2a150cf2;
  border: 1px solid #b98a3c;
  border-radius: 0.4em;
  box-shadow: 0 0.2em 0.6em #0008;
}
.caption small { color: #e2bd76; }

.placed { position: absolute; translate: -50% -50%; white-space: nowrap; text-align: center; }
.sack-label {
  display: block;
  padding: 0.2em 0.5em;
  font-size: calc(17.5 * var(--unit));
  background: var(--paper);
  border-radius: 0.15em;
  box-shadow: 0 0.1em 0.25em #0009;
  rotate: -1.5deg;
}
.sack-label b { font-weight: inherit; }
.placed:nth-child(odd) .sack-label { rotate: 1.2deg; }
.stamp { font-size: calc(20 * var(--unit)); font-weight: 700; color: #3d2405; text-shadow: 0 1px #ffe9a8; }

/* The pointer's label is centered on a place on the stage, but stays inside the window. */
.tag {
  position: fixed;
  top: 0;
  left: 0;
  translate:
    clamp(2px, 50vw + (var(--x) - 720) * var(--unit) - 50%, 100vw - 100% - 2px)
    clamp(2px, 50dvh + (var(--y) - 450) * var(--unit) - 50%, 100dvh - 100% - 2px);
  padding: 0.15em 0.6em;
  font-size: 0.88em;
  white-space: nowrap;
  color: var(--paper);
  background: #1c0e08cc;
  border-radius: 1em;
}

/* The card is a speech bubble over the customer's head, and .speech is the room that it has. */
.speech { position: absolute; display: flex; flex-direction: column; align-items: end; }
.order {
  position: relative;
  flex: none;
  box-sizing: border-box;
  background: var(--paper);
  border-radius: 0.7em;
  box-shadow: 0 0.25em 0.8em #0008;
  pointer-events: auto;
  transition: opacity 0.3s;
}
.order::after {
  content: "";
  position: absolute;
  top: calc(100% - 1px);
  border: 0.55em solid transparent;
  border-color: var(--paper) var(--paper) transparent transparent;
}
.order.away { opacity: 0; pointer-events: none; }
.order h2 { margin: 0.15em 0 0.4em; font-size: 1em; font-style: italic; font-weight: 400; letter-spacing: 0; }
.order ul { margin: 0; padding: 0; list-style: none; }
.order ul li { margin: 0.15em 0; font-size: 1.05em; }
.order ul li:not(:has(button))::before, .order li button::before {
  flex: none;
  content: "";
  display: inline-block;
  width: 0.72em;
  height: 0.72em;
  margin-right: 0.45em;
  background: var(--spice);
  border-radius: 50%;
  box-shadow: 0 0 0 1px #0005;
}
.order li button {
  display: flex;
  gap: 0;
  align-items: center;
  width: calc(100% + 0.6em);
  min-height: 0;
  margin: 0 -0.3em;
  padding: 0 0.3em;
  font: inherit;
  background: #fffaf0;
  border-radius: 0.3em;
  box-shadow: inset 0 0 0 1px #9a763680;
  outline-offset: 0;
  cursor: pointer;
  touch-action: manipulation;
}
.order li button:hover { box-shadow: inset 0 0 0 1px #9c2f1c; }
.order li button:active { background: #f0bd45; }
.order li svg { flex: none; width: 0.75em; height: 0.75em; margin-left: auto; color: #9c2f1c; }

/* The refusal is laid over the request, so that the lines stay put. */
.request { display: grid; }
.request > * { grid-area: 1 / 1; }
.request strong { font-weight: 700; color: #a51d0d; }
.insisting span { visibility: hidden; }
.order li i { font-size: 0.78em; color: var(--faded-ink); white-space: nowrap; }
.order .wrong, .order .wrong i { color: #a51d0d; }
.order p, .order details { margin: 0.45em 0 0; padding: 0; border: 0; font-size: 0.86em; color: var(--faded-ink); }
.order .end-of-day { display: inline-block; margin: 0.2em 0.8em 0 0; font-weight: 700; color: var(--ink); }
.order summary { min-height: 0; margin: 0; padding: 0; font-weight: 700; touch-action: manipulation; }
.order ol { margin: 0; padding: 0; list-style: none; }
.order ol li { margin: 0.2em 0 0; padding-left: 1em; text-indent: -1em; }
.order ol b { color: var(--ink); }

/* A hint scrolls if there's no room for it. A shadow shows that there's more to scroll to, and the
   paper covers it at the hint's end. */
.order [open] {
  overflow-y: auto;
  background:
    linear-gradient(var(--paper), var(--paper)) bottom / 100% 1em no-repeat local,
    linear-gradient(#6d523400, #6d523480) bottom / 100% 0.9em no-repeat;
}

[data-spice=peppercorn] { --spice: #3a2e29; }
[data-spice=turmeric] { --spice: #f2a20d; }
[data-spice=star_anise] { --spice: #8a4722; }
[data-spice=mustard] { --spice: #e6cf94; }
[data-spice=chili] { --spice: #cb2c14; }
[data-spice=cardamom] { --spice: #93ab58; }

.controls {
  position: absolute;
  right: 0.8%;
  bottom: 1.2%;
  display: grid;
  gap: calc(7 * var(--unit));
  width: calc(258 * var(--unit));
  font-size: calc(18 * var(--unit));
  pointer-events: auto;
}
.controls button { min-width: 0; min-height: 0; height: 2.1em; padding: 0 0.55em; font-size: 1em; white-space: nowrap; }
.controls .primary { height: 2.5em; font-size: 1.1em; }
.controls .primary:disabled { opacity: 1; color: #b9957c; background: #4d2217; }
.tools { display: flex; gap: 0.3em; font-size: 0.9em; }
.tools button, .books button { flex: auto; color: var(--ink); background: var(--paper); border: 0; }
.controls nav { display: grid; grid-auto-flow: column; grid-auto-columns: 1fr; gap: 0.15em; }
.controls nav button { height: 1.75em; padding: 0; font-size: 0.76em; text-align: center; color: var(--paper); background: #0006; border-radius: 1em; }
.controls nav [data-coins="2"] { color: var(--ink); background: #c9ccd1; }
.controls nav [data-coins="3"] { color: var(--ink); background: #f0bd45; }
.controls nav [aria-current=true] { box-shadow: 0 0 0 0.13em var(--paper); }
.books { display: flex; gap: 0.3em; align-items: center; font-size: 0.84em; }
.books button { flex: none; height: 1.9em; }
.takings { flex: auto; margin: 0; text-align: center; color: var(--paper); }

.help, .question, .calendar { color: var(--ink); background: var(--paper); }
.help h2 { outline: none; }
.help ul { padding-left: 1.2em; }

/* Only the days scroll, so the total and the buttons are always in sight. */
.calendar[open] { display: flex; flex-direction: column; gap: 0.5rem; height: min(44rem, 100dvh - 1rem); max-height: none; padding: 0.9rem; }
.calendar > * { margin: 0; }
.calendar footer { flex-wrap: nowrap; }
.calendar footer button { flex: auto; padding-inline: 0.5em; }
.days { display: grid; flex: 1; grid-template-columns: repeat(7, minmax(0, 1fr)); gap: 3px; padding: 4px; overflow-y: auto; }
.days button {
  position: relative;
  display: grid;
  place-content: center;
  min-width: 0;
  height: 3rem;
  padding: 0;
  line-height: 1.15;
  text-align: center;
  background: #e8d5ab;
  border-radius: 0.3em;
}
.days small { font-size: 0.78em; color: var(--faded-ink); }
.days small::before {
  content: "";
  display: inline-block;
  width: 0.65em;
  height: 0.65em;
  margin-right: 0.25em;
  border-radius: 50%;
  box-shadow: inset 0 0 0 1px #9a7636;
}
.days .begun { background: #fffaf0; }
.days .begun small { color: var(--ink); }
.days .begun small::before { background: #f0bd45; }
.days .perfect { background: #f0bd45; }
.days svg { position: absolute; top: 1px; right: 1px; width: 0.7em; height: 0.7em; color: #9c2f1c; fill: currentColor; }
.days [aria-current=true] { box-shadow: inset 0 0 0 2px #9c2f1c; }
.days [aria-disabled=true] { opacity: 0.55; }

/* Layouts

   A window is upright if it's no wider than 4 to 5, and otherwise it's wide. Each kind has one
   block below, with its exceptions inside it.

              wide                           upright
   card       over the customer              above the stage
   open hint  right of the jar               above the stage, at its whole width
   sign       on the awning, left of middle  below the stage, or on the awning if it's short,
                                             or by the buttons while a hint's steps are open */

.stage {
  /* From the top of the stage, or from its bottom, to the window's edge. It's 0 or less. */
  --window-edge: calc(50% - 50dvh);
  --window-top: calc(var(--window-edge) + 3px);

  /* Places on the stage, from its left or its top. */
  --middle-x: calc(720 * var(--unit));
  --middle-y: calc(450 * var(--unit));
  --right-of-jar: calc(1190 * var(--unit));
  --awning-y: calc(36 * var(--unit));
  --needle-top: calc(198 * var(--unit));
}

/* In any window, a closed card stands on the bottom of its room, and grows upward. */
.order:not(:has([open])) { margin-top: auto; padding: 0.65em 0.9em 0.7em; }

/* A phone that's held sideways is too low for that, so there it grows downward. */
@media (max-height: 430px) {
  .order:not(:has([open])) { margin-top: 0; }
}

/* With its hint open it hangs from the top, so that its lines stay put when the hint changes. */
.order:has([open]) { display: flex; flex-direction: column; max-height: 100%; }

/* Wide: everything is laid over the stage. */
@media not (max-aspect-ratio: 4 / 5) {
  .stage { font-size: max(11px, 18 * var(--unit)); }

  /* The sign stops short of the card. */
  .caption { top: 1.4%; left: 41%; max-width: min(78%, 116% - 28em); padding: 0.4em 1.1em; font-size: 1.12em; }

  .speech:not(:has([open])) { inset: 1% 0.8% 59%; }
  .order:not(:has([open])) { width: 15.6em; }
  .order::after { right: calc(150 * var(--unit)); }

  /* An open hint has the room from the jar to the window's side, above the buttons. */
  .speech:has([open]) {
    --room: calc(50vw + var(--middle-x) - var(--right-of-jar) - 3px);
    inset: max(var(--window-top), -10em) auto 20% var(--right-of-jar);
  }
  .order:has([open]) { width: min(var(--room), 21em); padding: 0.5em 0.6em; }
  .order:has([open]) :is(h2, ul) { font-size: clamp(9px, var(--room) / 12.5, 1em); }
  .order:has([open])::after { content: none; }
}

/* Upright: there's room above and below the stage, and too little on it. */
@media (max-aspect-ratio: 4 / 5) {
  .stage { font-size: max(15px, 18 * var(--unit)); }
  .controls { position: fixed; inset: auto 1em 0.4em; gap: 0.35em; width: auto; font-size: 1em; }

  .sack-label { padding-inline: 0; font-size: calc(28 * var(--unit)); line-height: 1; white-space: normal; }
  .sack-label small { font-size: calc(36 * var(--unit)); color: var(--ink); }
  .sack-label b { font-size: 1.25em; font-weight: 700; }
  .placed:has(.sack-label) { width: 10.9%; translate: -50% calc(-42 * var(--unit)); }
  .stamp { font-size: calc(27 * var(--unit)); }

  /* The card has the room from the window's top to the awning. Six spices take 14 lines of it. */
  .speech {
    --room: calc(50dvh - var(--middle-y) + var(--awning-y));
    inset: var(--window-top) 3% 96%;
  }
  .order:not(:has([open])) { width: 17em; font-size: min(1em, var(--room) / 14); }
  .order::after { right: calc(110 * var(--unit)); }

  /* A long hint needs the whole width, and on the smallest phones it has to scroll. */
  .order:has([open]) { width: 100%; padding: 0.4em 0.6em; font-size: min(0.92em, 3.83vw); }
  .order:has([open]) h2 { margin-block: 0 0.15em; }
  .order:has([open]) ul { display: grid; grid-template-columns: 1fr 1fr; gap: 0.15em 0.8em; }
  .order:has([open]) ul li { margin: 0; font-size: 1em; }
  .order [open] { margin-top: 0.15em; }
  .order ol li { margin: 0; }

  /* The sign hangs below the stage, but always leaves room for itself and the buttons. */
  .caption {
    --with-buttons: 15.3em;
    top: min(100% + 2.2em, 100% - var(--window-edge) - var(--with-buttons));
    left: 50%;
    max-width: 86%;
    padding: 0.4em 1.1em;
    font-size: 0.9em;
  }

  /* Short: the sign would reach up onto the sacks, so it goes on the awning. The stage grows with
     the window's width, so a phone 400 wide needs to be over 664 high, and one 475 wide over 710. */
  @media (max-height: 664px), (max-height: 710px) and (min-width: 400px) {
    .caption { top: 5%; max-width: 94%; padding: 0.2em 0.6em; font-size: 0.8em; }
  }

  /* Narrow, with a market hint's steps open: the sign squeezes in by the buttons, so that the steps
     may reach down to the needle. Under 568 high there's no such gap, and over 710 the steps fit. */
  @media (max-aspect-ratio: 4 / 7) and (min-height: 568px) and (max-height: 710px) {
    .order:has([open] ol) { max-height: calc(100% + var(--needle-top) - var(--awning-y)); }
    .stage:has([open] ol) .caption {
      --buttons: 11.5em;
      top: auto;
      bottom: calc(var(--window-edge) + var(--buttons));
      max-width: 98%;
      padding: 0.1em 0.3em;
      font-size: 0.8em;
    }
  }
}
