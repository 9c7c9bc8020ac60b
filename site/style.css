@import "stet/look";
@palette { color: #ffb454; gray: cool }

:root {
  --font-size: 14px;
  --font-heading: "Iowan Old Style", Palatino, Georgia, serif;
  --ink: #e9e6f2;
  --faint: #9a9db5;
  --line: #ffffff1a;
  --gold: #ffc474;
  --warm: #ff8468;
  --cool: #52d9e6;
}

html, body { margin: 0; height: 100%; overflow: hidden; color: var(--ink); background: #0b0e18; }
main { position: fixed; inset: 0; display: grid; grid-template: minmax(0, 1fr) / 310px minmax(0, 1fr); font-variant-numeric: tabular-nums; background: none; }

/* The map */
.map { position: relative; overflow: hidden; user-select: none; }
.map canvas { position: absolute; inset: 0; width: 100%; height: 100%; touch-action: none; cursor: crosshair; }
.no-gpu { position: absolute; inset: 40% 1rem auto; text-align: center; }
.toolbar { position: absolute; inset: auto 6px 12px; display: flex; flex-wrap: wrap; justify-content: center; gap: 6px 12px; pointer-events: none; }
.toolbar .segmented { background: #141827e6; box-shadow: 0 0 0 1px var(--line); pointer-events: auto; }
:is(.toolbar, .who) [aria-pressed="true"] { color: #1c1305; background: var(--gold); }

.hint { position: absolute; inset: 12px 12px auto; width: fit-content; margin: 0 auto; padding: 3px 12px; border-radius: 14px; text-align: center; color: #c9cce0; background: #0b0e18b3; pointer-events: none; }

.labels > div { position: absolute; display: grid; justify-items: center; gap: 1px; translate: -50% -50%; white-space: nowrap; line-height: 1.3; pointer-events: none; text-shadow: 0 0 3px #000, 0 0 6px #000, 0 1px 2px #000; }
.labels .district { align-content: start; }
.labels .district b { font-size: 11px; font-weight: 600; letter-spacing: 0.12em; text-transform: uppercase; }
.labels .district span { padding: 0 6px; border-radius: 9px; font-size: 13px; font-weight: 600; background: #0b0e18cc; }
.labels .bridge { align-content: end; font-size: 11px; color: #c5d3f5; }
.labels .bridge b { font: italic 13px var(--font-heading); }
.labels.far :is(.district b, .bridge span) { display: none; }
.labels.far .district span { padding: 0 4px; font-size: 10px; }
.labels.far .bridge b { font-size: 11px; }
.longer { color: var(--warm); }
.shorter { color: var(--cool); }
.same { color: var(--faint); }

.toasts { --toasts-inset: auto 1rem 4.5rem auto; }

/* The panel */
.panel { display: flex; flex-direction: column; gap: 12px; padding: 14px 20px; overflow-y: auto; border-right: 1px solid var(--line); }
.panel :is(h1, h2, p, dl, dd) { margin: 0; }
.panel h1 { margin-bottom: 4px; font-size: 25px; font-weight: 400; }
.panel h1 em { color: var(--gold); }
.panel header .row { --gap: 8px; margin-top: 8px; }
.panel h2 { display: flex; justify-content: space-between; align-items: baseline; font-size: 18px; font-weight: 400; }

.who { display: flex; flex-direction: column; gap: 3px; font-size: 13px; }
.who .segmented { display: flex; }
.who button { flex: auto; white-space: nowrap; }

.lesson { display: grid; gap: 8px; align-content: space-between; flex: none; padding: 14px; border: 1px solid #c4a6ff40; border-radius: 10px; background: #c4a6ff12; }
.lesson h2 { color: #d9c6ff; }
.lesson button { color: #170c33; border: 0; background: #c4a6ff; }

.shares { display: flex; gap: 2px; height: 5px; margin: 8px 0 6px; }
.shares i { border-radius: 3px; background: currentColor; }
.today dl { display: grid; grid-template-columns: repeat(3, 1fr); gap: 0; }
.today dl div { display: flex; flex-direction: column-reverse; gap: 0; line-height: 1.25; }
.today dt { font-size: 12px; color: var(--faint); }
.today p { margin-top: 6px; font-size: 13px; }
.at-home { color: #c9a2d8; }
.driving { color: var(--gold); text-align: center; }
.at-work { color: #9dbcff; text-align: right; }

.commute h2 small { display: block; font: 13px/1 var(--font-sans); color: var(--faint); }
.commute strong { font: 600 22px var(--font-sans); }
.commute svg { display: block; width: 100%; max-width: 400px; margin: 4px 0 6px; overflow: visible; border-bottom: 1px solid var(--line); }
.commute rect { fill: currentColor; }
.commute rect.same { opacity: 0.5; }
.commute circle { fill: #c4a6ff; }
.commute line { stroke: var(--ink); stroke-width: 0.7; stroke-dasharray: 2 3; }
.commute polyline { fill: none; stroke: #d9c6ff; stroke-width: 1.5; stroke-linejoin: round; filter: drop-shadow(0 0 1px #000); }
.commute text { fill: var(--faint); font-size: 12px; text-anchor: middle; }
.commute .label { fill: var(--ink); font-size: 9.5px; text-anchor: start; dominant-baseline: central; }
.commute .label.without { fill: #d9c6ff; }
.commute .muted { font-size: 13px; }

.legend { display: grid; grid-template-columns: auto auto; gap: 2px 12px; margin: auto 0 0; padding: 0; font-size: 12px; color: var(--faint); }
.legend li { display: flex; align-items: center; gap: 8px; margin: 0; }
.legend .note { grid-column: 1 / -1; }
.legend i { width: 16px; height: 3px; border-radius: 8px; }
.legend .moving { background: var(--gold); }
.legend .queuing { background: #ff3b3b; }
.legend .glow { height: 16px; background: radial-gradient(closest-side, currentColor, transparent); }

.diary { position: relative; scroll-margin: 14px; padding: 10px 14px; border: 1px solid #7cf9b355; border-radius: 10px; font-size: 13px; background: #0d181c; }
.diary :is(h2, p) { margin: 0; }
.diary h2 { margin-bottom: 2px; font-size: 16px; font-weight: 400; color: #7cf9b3; }
.diary button { position: absolute; top: 4px; right: 4px; }

/* The notebook */
.notebook { display: flex; flex-direction: column; gap: 10px; width: 1280px; max-width: calc(100vw - 16px); max-height: calc(100dvh - 32px); padding: 16px; }
.notebook, .catching-up { background: #141827; }
.notebook :is(h2, p) { margin: 0; }
.notebook > header { display: flex; align-items: center; gap: 8px; margin: 0; }
.notebook h2 { flex: 1; font-size: 22px; font-weight: 400; }
.notebook > footer { display: flex; justify-content: end; gap: 8px; margin: 0; }
.notebook .muted { font-size: 12px; }
.notebook th { background: #141827; }
.notebook tr { --row-background: transparent; }
.notebook td { padding-block: 6px; }
.notebook td:not(.change) p { white-space: nowrap; }
.notebook tr:has(.set-aside) td { color: #b4b7cc; }
.notebook tr:not(:has(.set-aside)) + tr:has(.set-aside) { box-shadow: inset 0 2px #c4a6ff80; }
.notebook .set-aside { font-style: italic; color: #d9c6ff; }

/* Each line is a short card, with its figures side by side so that they're easy to compare. */
@media (max-width: 1150px) {
  .notebook { width: 560px; padding: 12px; }
  .notebook :is(table, tbody) { display: block; min-width: 0; }
  .notebook thead { display: none; }
  .notebook tbody tr { display: grid; grid-template-columns: 5fr 5fr 7fr 4fr 3fr; gap: 3px 4px; height: auto; padding: 10px 0; border-bottom: 1px solid var(--line); }
  .notebook tbody td { position: static; display: block; grid-column: 1 / -1; width: auto; max-width: none; height: auto; padding: 0; border: 0; text-align: start; }
  .notebook tbody td::before { display: none; }
  .notebook tbody .days { grid-area: 1 / 1 / 2 / 4; align-self: center; font-weight: 600; }
  .notebook tbody .table-actions { grid-area: 1 / 4 / 2 / 6; margin: 0; text-align: end; }
  .notebook tbody .result { display: flex; flex-wrap: wrap; align-items: baseline; gap: 0 8px; }
  .notebook tbody .figure { grid-column: auto; align-self: start; font-size: 13px; }
  .notebook tbody td.figure p.same { white-space: normal; }
  .notebook tbody .figure::before { content: attr(data-label); position: static; display: block; float: none; width: auto; margin: 0; font-size: 11px; line-height: 1.2; white-space: nowrap; color: var(--faint); }
}

.catching-up { display: grid; gap: 12px; width: 300px; }
.catching-up p { margin: 0; font-size: 16px; }
.catching-up :is(progress, button) { width: 100%; margin: 0; }

@media (max-width: 950px) {
  .toolbar { gap: 4px; }
  .toolbar span { display: none; }
  .toolbar button { padding-inline: 8px; }
}

@media (max-aspect-ratio: 1) {
  main { grid-template: minmax(0, 3fr) minmax(0, 2fr) / minmax(0, 1fr); }
  .panel header p { display: none; }
  .who { flex-flow: row wrap; align-items: center; gap: 3px 8px; line-height: 1.2; }
  .who > span { flex: 1 0 100px; }
  .who .segmented { flex: auto; }
  .commute, .legend { order: 1; }
  .panel { order: 1; gap: 12px; padding: 14px 16px; border-top: 1px solid var(--line); border-right: 0; }
}
