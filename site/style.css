@import "stet/look";
@palette { color: #9c2f1c; gray: warm }

:root {
  /* One of the stage's units. layout.stet fits the picture to the window in the same way. */
  --unit: min(100vw / 1440, 100dvh / 900);
  --font-sans: "Iowan Old Style", Palatino, "Palatino Linotype", Georgia, "Liberation Serif", serif;
  --font-heading: var(--font-sans);
  --paper: #f4e6c6;
  --ink: #33200f;
  --faded-ink: #6d5234;
}

html, body { margin: 0; height: 100%; overflow: hidden; background: #24130b; }
canvas { position: fixed; inset: 0; width: 100%; height: 100%; max-width: none; touch-action: none; }
canvas.can-grab { cursor: grab; }
canvas.can-grab:active { cursor: grabbing; }
.notice { position: fixed; inset: 40% 0 auto; text-align: center; color: var(--paper); }

.stage {
  position: fixed;
  inset: 0;
  margin: auto;
  width: calc(1440 * var(--unit));
  height: calc(900 * var(--unit));
  font-size: max(11px, 18 * var(--unit));
  line-height: 1.2;
  color: var(--ink);
  pointer-events: none;
  user-select: none;
}
.stage small { display: block; font-size: 0.78em; color: var(--faded-ink); }

.caption {
  position: absolute;
  top: 1.4%;
  left: 41%;
  translate: -50%;
  width: max-content;
  max-width: 78%;
  margin: 0;
  padding: 0.4em 1.1em;
  font-size: 1.12em;
  text-align: center;
  color: var(--paper);
  background: #2a150cf2;
  border: 1px solid #b98a3c;
  border-radius: 0.4em;
  box-shadow: 0 0.2em 0.6em #0008;
}
.caption small { color: #e2bd76; }

.placed { position: absolute; translate: -50% -50%; white-space: nowrap; text-align: center; }
.sack-label {
  display: block;
  padding: 0.2em 0.5em;
  font-size: calc(17.5 * var(--unit));
  background: var(--paper);
  border-radius: 0.15em;
  box-shadow: 0 0.1em 0.25em #0009;
  rotate: -1.5deg;
}
.placed:nth-child(odd) .sack-label { rotate: 1.2deg; }
.stamp { font-size: calc(20 * var(--unit)); font-weight: 700; color: #3d2405; text-shadow: 0 1px #ffe9a8; }
.tag { padding: 0.15em 0.6em; font-size: 0.88em; color: var(--paper); background: #1c0e08cc; border-radius: 1em; }
