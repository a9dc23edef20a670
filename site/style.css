@import "stet/look";
@palette { color: #f2a541; gray: cool }

html, body { margin: 0; height: 100%; overflow: hidden; background: #0a2233; }
canvas { position: fixed; inset: 0; width: 100%; height: 100%; touch-action: none; cursor: grab; }
canvas.aiming { cursor: pointer; }
.no-gpu { position: fixed; inset: 45% 1rem auto; text-align: center; }

main {
  --ink: #f4ecdc;
  --muted-ink: #a9c0ca;
  --dialog-background: #0b1824;
  --glass: rgb(9 20 31 / 0.88);
  --edge: rgb(244 236 220 / 0.14);
  --alarm: #ff5a4d;
  --serif: Georgia, "Liberation Serif", serif;
  --button-row: 3.2em;
  --above-toolbar: calc(4.2em + var(--button-row));
  color: var(--ink);
  font-size: clamp(11px, 0.95vw, 17px);
  line-height: 1.35;
  user-select: none;
}

/* The keyboard's pointer, and its hint, show while the keys are at work on the map. */
.crosshair { position: fixed; z-index: 1; top: 50%; left: 50%; width: 26px; height: 26px; translate: -50% -50%; pointer-events: none; filter: drop-shadow(0 0 2px #000);
  background: linear-gradient(var(--ink) 0 0) center / 2px 100% no-repeat, linear-gradient(var(--ink) 0 0) center / 100% 2px no-repeat; }
main:not(:has(canvas:focus-visible)) :is(.crosshair, .hint.keys) { display: none; }

/* The title */
.panel.title { position: fixed; top: 0.8em; left: 0.8em; padding-block: 0.4em 0.5em; pointer-events: none; }
.title h1 { margin: 0; font: italic 600 1.6em/1.1 var(--serif); letter-spacing: 0; }
.title p { margin: 0.1em 0 0; font-size: 0.9em; color: var(--muted-ink); }

/* The panels, which float over the harbor */
.panels { position: fixed; top: 0.8em; right: 0.8em; display: flex; gap: 0.6em; align-items: start; pointer-events: none; }
.panel { pointer-events: auto; padding: 0.7em 0.9em; background: var(--glass); border: 1px solid var(--edge); border-radius: 0.8em; backdrop-filter: blur(8px); }
.panel header { display: flex; align-items: baseline; justify-content: space-between; gap: 0.5em; }

.status-panel { width: 20.5em; }
.clock { font: 600 1.7em/1.1 var(--serif); font-variant-numeric: tabular-nums lining-nums; }
.lapses { display: grid; align-self: center; justify-items: end; font-size: 0.9em; line-height: 1.03; white-space: nowrap; }
.late { color: #ffb52e; }
.missed { color: #ff8f85; }
.home { --tone: #e0905f; }
.moving { --tone: #f4ecdc; }
.desk { --tone: #6fb1f5; }
.stuck { --tone: var(--alarm); }
.shares { display: flex; height: 0.45em; margin: 0.5em 0; border-radius: 1em; overflow: hidden; }
.shares span { background: var(--tone); }
.status-panel dl { display: grid; grid: repeat(4, auto) / 1fr 1.15fr; grid-auto-flow: column; gap: 0.2em 1.1em; margin: 0; font-size: 0.84em; }
.status-panel dl div { display: flex; justify-content: space-between; gap: 0.4em; white-space: nowrap; }
.status-panel dt { color: var(--tone, var(--muted-ink)); font: inherit; }
.status-panel dd { margin: 0; font-variant-numeric: tabular-nums; }
.status-panel .nothing { opacity: 0.55; }

.lid-card { display: flex; gap: 0.9em; align-items: center; width: 24.5em; min-height: 9.85em; }
.lid { flex: none; display: grid; place-content: center; width: 7.6em; height: 7.6em; border-radius: 50%; color: #17131c; text-align: center; font-weight: 700;
  background: radial-gradient(circle at 35% 25%, rgb(255 255 255 / 0.3), transparent 60%), var(--paint);
  box-shadow: inset 0 0 0 0.3em #c9ced6, inset 0 0 0 0.42em #59606b; }
.lid.turned { background: radial-gradient(circle at 35% 25%, #eef1f5, #9aa2ad); box-shadow: inset 0 0 0 0.5em var(--paint), inset 0 0 0 0.6em #59606b; }
.lid p { margin: 0; }
.lid .code { display: flex; flex-wrap: wrap; justify-content: center; max-width: 4.6em; margin-top: 0.2em; font-size: 1.45em; line-height: 1.2; }
.lid.long .code { max-width: 7.5em; font-size: 0.8em; }
.lid .code span { padding: 0 0.13em; border-radius: 0.25em; }
.lid .code span:last-child { margin: 0 1.2em; }
.lid .code .read { color: #fff; background: #17131c; }
.lid .seat { font-size: 0.9em; opacity: 0.7; }
.story { display: grid; grid-template-rows: auto 1fr auto; justify-items: start; align-self: stretch; gap: 0.2em; font-size: 0.9em; line-height: 1.25; }
.story p { margin: 0; color: var(--muted-ink); }
.story button, .trial footer button { min-height: 0; height: auto; padding: 0.25em 0.7em; font-size: 0.95em; color: var(--ink); background: none; border: 1px solid var(--edge); }

/* The trial takes the lid's place over the harbor, and the lid goes under the clock. */
.panels:has(.trial) { display: grid; grid: "trial status" auto "trial lid" 1fr / auto 20.5em; }
.trial { grid-area: trial; width: 27em; outline: none; }
.trial ~ .status-panel { grid-area: status; }
.trial ~ .lid-card { grid-area: lid; width: auto; }
.trial h2 { margin: 0; font: 600 1.15em/1.2 var(--serif); }
.trial header p { margin: 0; font-size: 0.84em; color: var(--muted-ink); }
.trial .working { color: #ffb52e; }
.trial table { font-size: 0.86em; font-variant-numeric: tabular-nums; }
.trial tr { --row-background: transparent; }
.trial :is(th, td) { height: auto; padding: 0.15em 0.35em; font-size: inherit; line-height: 1.25; vertical-align: top; background: none; }
.trial small { display: block; font-size: 0.9em; line-height: 1.1; color: var(--muted-ink); }
.trial tbody tr:last-child td { height: 3.6em; border-bottom: none; }
.trial footer { display: flex; justify-content: space-between; margin-top: 0.2em; font-size: 0.95em; }
.trial :is(th, td):last-child { padding-left: 0.8em; }
.verdict { color: var(--muted-ink); }
.verdict.better { color: #6fe38a; font-weight: 600; }
.verdict.worse { color: #ff8f85; font-weight: 600; }

/* The places' labels. The canvas under them hears the pointer, so labels.stet sets the marks' size. */
.labels, .link-loads { position: fixed; inset: 0; margin: 0; padding: 0; list-style: none; overflow: hidden; pointer-events: none; }
.labels li, .link-loads li { position: absolute; margin: 0; }
.labels li > * { position: absolute; translate: -50% -50%; white-space: nowrap; }
.mark { display: grid; place-items: center; width: var(--mark-width); height: var(--mark-width); border-radius: 50%; color: #14121a; font-size: calc(var(--mark-width) / 1.45); font-weight: 700; line-height: 1; box-shadow: 0 0 0 var(--rim) #14121a; }
.labels .name { top: 1.75em; padding: 0 0.35em; border-radius: 0.4em; font-size: 0.8em; background: rgb(16 14 20 / 0.68); }
.labels.crowded .name { display: none; }
.labels .waiting { top: -2em; padding: 0.1em 0.5em; border-radius: 1em; font-size: 0.85em; font-weight: 600; color: #1c0604; background: var(--alarm); }
.threads { position: fixed; inset: 0; width: 100%; height: 100%; fill: #ffe9a8; stroke: #ffe9a8; pointer-events: none; }
.link-loads li { top: 0; left: 0; border-radius: 0.7em; font-size: 0.8em; font-weight: 600; text-align: center; white-space: nowrap; color: #14121a; background: #ffe9a8; }

/* The toolbar */
.toolbar { position: fixed; inset: auto 0.5em 0.7em; display: flex; flex-wrap: wrap; gap: 0.4em 0.7em; justify-content: center; align-items: center; pointer-events: none; }
.toolbar > * { pointer-events: auto; }
.toolbar .segmented { background: var(--glass); border: 1px solid var(--edge); }
main button[aria-pressed="true"] { color: #14121a; background: var(--ink); }
.toolbar .hint { flex-basis: 100%; margin: 0; text-align: center; pointer-events: none; }
.hint span { padding: 0.2em 0.7em; border-radius: 1em; color: #c5d6dc; background: var(--glass); }

.toasts { --toasts-inset: auto 0.8em 3.4rem auto; }

.help, .book { width: 48rem; max-width: calc(100vw - 2rem); font-size: 0.92rem; user-select: text; background: var(--dialog-background); }
.help p { color: #d5e0e5; }
:is(.help, .book) :is(h2, h3) { outline: none; font-family: var(--serif); }
.book header { display: flex; align-items: center; justify-content: space-between; gap: 1em; }
.book h2 { margin: 0; }
.book tr { --row-background: var(--dialog-background); }
.book td { height: auto; padding-block: 0.3em; }
.help dl.shortcuts { display: grid; grid-template-columns: repeat(3, 1fr); column-gap: 2em; font-size: 0.9em; }

dialog.confirm { background: var(--dialog-background); }

/* The box is high up, clear of a phone's keyboard. */
.letter-box { width: 22rem; max-width: calc(100vw - 2rem); margin-block: 12vh auto; font-size: 0.92rem; background: var(--dialog-background); }
.letter-box input { font-size: 1.4rem; font-weight: 700; text-align: center; }
.letter-box p { margin: 0; }

/* A narrow window has no harbor to put the panels in, so they go above and below the map. */
@media (max-width: 820px) {
  .panel.title { padding-block: 0.3em; max-width: calc(100vw - 22.8em); }
  .title h1 { font-size: 1.35em; }
  .lid-card { position: fixed; inset: auto auto var(--above-toolbar) 0.8em; }
  .toolbar .extras button:not([aria-label]) { padding-inline: 0.6em; }
  .toolbar .extras button:not([aria-label]) svg { display: none; }
  main:not(:has(.book)) .toasts { --toasts-inset: 11em 0.8em auto auto; }
}

/* A small window has room for the trial or the lid, but not for both. */
@media (max-width: 820px), (max-height: 560px) {
  .panels:has(.trial) { display: flex; }
  .trial { position: fixed; inset: auto auto var(--above-toolbar) 0.8em; }
  .trial ~ .lid-card { display: none; }
}

/* Here the toolbar takes two rows. */
@media (max-width: 660px) {
  main { --above-toolbar: calc(4.2em + 2 * var(--button-row)); }
}

/* A finger gets taller buttons. */
@media (pointer: coarse) {
  main { --button-row: 4.2em; }
}

@media (max-width: 560px) {
  .lid-card, .trial { right: 0.8em; width: auto; min-height: 0; }
  .help dl.shortcuts { display: none; }
}
