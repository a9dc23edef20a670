@import "stet/look";
@palette { color: #f2a541; gray: cool }

html, body { margin: 0; height: 100%; overflow: hidden; background: #0a2233; }
canvas { position: fixed; inset: 0; width: 100%; height: 100%; touch-action: none; cursor: grab; }
canvas.aiming { cursor: pointer; }
.no-gpu { position: fixed; inset: 45% 1rem auto; text-align: center; }

main {
  --ink: #f4ecdc;
  --glass: rgb(9 20 31 / 0.8);
  --edge: rgb(244 236 220 / 0.14);
  --alarm: #ff5a4d;
  color: var(--ink);
  font-size: clamp(11px, 0.95vw, 17px);
  line-height: 1.35;
  user-select: none;
}

/* The title */
.title { position: fixed; top: 0.8em; left: 1.3em; pointer-events: none; text-shadow: 0 1px 6px #06141f; }
.title h1 { margin: 0; font: italic 600 1.75em/1.1 Georgia, "Liberation Serif", serif; letter-spacing: 0; }
.title p { margin: 0.1em 0 0; font-size: 1em; color: #a9c0ca; }

/* The panels, which float over the harbor */
.panels { position: fixed; top: 0.8em; right: 0.8em; display: flex; gap: 0.6em; align-items: start; pointer-events: none; }
.panel { pointer-events: auto; padding: 0.7em 0.9em; background: var(--glass); border: 1px solid var(--edge); border-radius: 0.8em; backdrop-filter: blur(8px); }
.panel header { display: flex; align-items: baseline; justify-content: space-between; gap: 0.5em; }

.status-panel { width: 20.5em; }
.clock { font: 600 1.7em/1.1 Georgia, "Liberation Serif", serif; font-variant-numeric: tabular-nums lining-nums; }
.home { --tone: #e0905f; }
.moving { --tone: #f4ecdc; }
.desk { --tone: #6fb1f5; }
.stuck { --tone: var(--alarm); }
.shares { display: flex; height: 0.45em; margin: 0.5em 0; border-radius: 1em; overflow: hidden; }
.shares span { background: var(--tone); }
.status-panel dl { display: grid; grid: repeat(4, auto) / 1fr 1.15fr; grid-auto-flow: column; gap: 0.2em 1.1em; margin: 0; font-size: 0.84em; }
.status-panel dl div { display: flex; justify-content: space-between; gap: 0.4em; white-space: nowrap; }
.status-panel dt { color: var(--tone, #a9c0ca); font: inherit; }
.status-panel dd { margin: 0; font-variant-numeric: tabular-nums; }
.status-panel .nothing { opacity: 0.55; }

/* The places' labels. The canvas under them hears the pointer. */
.labels { position: fixed; inset: 0; margin: 0; padding: 0; list-style: none; overflow: hidden; pointer-events: none; }
.labels li { position: absolute; margin: 0; }
.labels li > * { position: absolute; translate: -50% -50%; white-space: nowrap; }
.mark { display: grid; place-items: center; width: 1.45em; height: 1.45em; border-radius: 50%; color: #14121a; font-size: 0.9em; font-weight: 700; line-height: 1; box-shadow: 0 0 0 2px #14121a; }
.labels .name { top: 1.75em; padding: 0 0.35em; border-radius: 0.4em; font-size: 0.8em; background: rgb(16 14 20 / 0.68); }
.labels.crowded .name { display: none; }
.labels .waiting { top: -2em; padding: 0.1em 0.5em; border-radius: 1em; font-size: 0.85em; font-weight: 600; color: #1c0604; background: var(--alarm); }

/* The toolbar */
.toolbar { position: fixed; inset: auto 0.5em 0.7em; display: flex; flex-wrap: wrap; gap: 0.4em 0.7em; justify-content: center; align-items: center; pointer-events: none; }
.toolbar > * { pointer-events: auto; }
.toolbar .segmented { background: var(--glass); border: 1px solid var(--edge); }
.toolbar button[aria-pressed="true"] { color: #14121a; background: var(--ink); }
.toolbar .hint { flex-basis: 100%; margin: 0; text-align: center; color: #c5d6dc; text-shadow: 0 1px 4px #06141f, 0 0 8px #06141f; pointer-events: none; }
