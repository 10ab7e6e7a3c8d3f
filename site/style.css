@import "stet/look";

@palette { color: #f0b849; gray: cool }

:root {
  --radius: 10px;
  --name-gap: 11px;
  --font-heading: "Iowan Old Style", "Palatino Linotype", Palatino, Georgia, "Liberation Serif", serif;
  --night: #0b2229;
  --panel: #13343d;
  --raised: #1e4853;
  --cream: #f7f1e1;
  --faint: #a6c4c7;
  --brass: #f0b849;
  --water: #6cccf5;
  --steady: #6fdca4;
  --alarm: #ff8570;
}

/* The look's grays would be muddy on these teals. */
.bathhouse { --muted-foreground: var(--faint); --muted: var(--raised); --accent: var(--raised); --secondary: var(--raised); --border: #2c5762 }

body { background: var(--night) }

/* The frame */

.bathhouse {
  display: flex;
  flex-direction: column;
  gap: 10px;
  max-width: 1700px;
  height: 100dvh;
  margin: auto;
  padding: 10px 16px 14px;
  color: var(--cream);
  background: var(--night);
}

.masthead { display: flex; flex-wrap: wrap; align-items: center; gap: 8px 24px }
.masthead h1 { margin: 0; font-size: 1.55rem; white-space: nowrap }
.masthead h1 em { color: var(--brass) }
.controls [aria-pressed="true"] { color: var(--brass); background: var(--raised) }
.controls { display: flex; align-items: center; gap: 6px; margin-left: auto }
.clock { margin-right: 8px; font-size: 1.5rem; font-weight: 700; font-variant-numeric: tabular-nums }
.clock.stopped { color: var(--faint) }
.start { min-width: 7rem }
.bathhouse > main { flex: 1; min-height: 0 }
.night, .stage, .floor-plan { height: 100%; padding: 0 }
.stage { outline: none }
.floor-plan { display: flex; gap: 12px }
.masthead [role="tablist"] { border: 0; box-shadow: none }
.masthead [role="tab"] { position: relative; flex-direction: column; gap: 0; line-height: 1.2 }
/* Two lines, like the other tabs, so that all six fit a phone. */
.shelf-name { width: min-content; white-space: normal }
/* The name hears a press anywhere on its tab. */
.shelf-name::after { content: ""; position: absolute; inset: 0 }
.night-stars { color: var(--brass); font-size: 0.72rem }

/* The rooms */

.rooms { display: flex; flex: 1; flex-direction: column; gap: 8px; min-width: 0 }

.room {
  container-type: size;
  display: flex;
  flex: 1;
  flex-direction: column;
  min-height: 150px;
  max-height: 560px;
  border-radius: var(--radius);
  background: var(--panel);
}

.room.in-danger { box-shadow: 0 0 0 2px var(--alarm), 0 0 22px var(--alarm) }
.room > canvas { flex: 1 1 0; width: 100%; min-height: 0; border-radius: var(--radius) var(--radius) 0 0 }
.strip { display: grid; grid-template-columns: 1fr auto; align-items: center; row-gap: 4px; padding: 4px 0 }
/* There's always a line's space for the surge, so that nothing else moves when it's over. */
.strip hgroup { display: grid; grid-area: 1 / 1; align-content: center; max-width: 10.5rem; min-height: 50px; gap: 0; margin-left: 12px }
.strip h2 { margin: 0; font-size: 1.1rem; line-height: 1.15 }
.pipe { margin: 0; color: var(--faint); font-size: 0.8rem; font-variant-numeric: tabular-nums; line-height: 1.15 }
.surge { display: block; color: var(--water) }
.readout { display: flex; grid-area: 1 / 2; align-items: center; gap: 8px; margin-right: 12px }
.flood { min-width: 3.4rem; color: var(--water); font-size: 1.2rem; font-weight: 700; text-align: right; white-space: nowrap }
.flood.high { color: var(--brass) }
.in-danger .flood { color: var(--alarm) }

.mood { padding: 2px 9px; border-radius: 1rem; background: var(--raised); font-size: 0.78rem; font-weight: 600; white-space: nowrap }
.mood-rhythm { color: var(--night); background: var(--steady) }
.mood-chaos { color: var(--night); background: var(--alarm) }
.mood-settling { color: var(--night); background: var(--brass) }

/* Name tags, and the bench */

.tags { display: flex; flex: 1; flex-wrap: wrap; align-items: center; justify-content: center; gap: 4px; min-height: 40px; border-radius: 20px }
.tags:not(:has(.sortable-row))::before { content: "Drop a bather here"; flex: 1; border: 1px dashed #4b7680; border-radius: 20px; color: var(--faint); font-size: 0.8rem; line-height: 36px; text-align: center }
.tags .sortable-row { gap: 0; padding: 3px 10px 3px 2px; border: 0; border-radius: 20px; color: var(--cream); background: var(--raised); cursor: grab }
.tags .sortable-handle { width: 24px; min-width: 0; margin-right: -3px; color: var(--faint) }
/* The gap before a name leaves room for the strength, which overhangs the face. */
.tag { position: relative; display: inline-flex; align-items: center; gap: var(--name-gap); font-size: 0.85rem; font-weight: 600; white-space: nowrap }
.portrait { width: 32px; height: 32px }

/* A room's list lies over its whole picture, so that a tap anywhere in the room puts a tag there.
   A height with a percentage in it counts as auto while the grid is sized, so the 0% makes the strip
   just tall enough for the tags, however they wrap. */
.room .tags { position: relative; grid-column: 1 / 3; align-self: end; align-content: end; justify-content: space-evenly; height: calc(0% + 100cqh - 4px); padding-block: 0; pointer-events: none }
/* It lets presses through to the bathers, unless a tag is waiting to be put down. */
.room .sortable-row, .room .tags.is-offered { pointer-events: auto }

/* In a low window, a second row of tags mustn't squeeze the picture away. */
.room:where(:has(.sortable-row:nth-of-type(4))) { min-height: 200px }

.strength {
  position: absolute;
  bottom: -2px;
  left: 22px;
  width: 19px;
  border-radius: 50%;
  color: var(--night);
  background: var(--cream);
  font-size: 12px;
  font-weight: 700;
  line-height: 19px;
  text-align: center;
}

.sidebar { display: flex; flex: none; flex-direction: column; gap: 10px; width: 17rem; margin: -2px; padding: 2px; overflow-y: auto }
.sidebar > section { padding: 12px 14px; border-radius: var(--radius); background: var(--panel) }
.sidebar h2 { margin: 0 0 6px; font-size: 1.1rem }
.bench { display: flex; flex: 1; flex-direction: column }
.bench .tags { align-content: start; justify-content: start }
.latecomer { display: flex; align-items: center; gap: 8px; margin: 6px 0 0; color: var(--faint) }
.latecomer .portrait { opacity: 0.5 }
.briefing p { margin: 0; font-size: 0.9rem; line-height: 1.45 }
/* The tip keeps its height, so that the bench doesn't move as the words change. */
.briefing .tip { display: flex; align-items: center; min-height: 6.8em; margin-top: 10px; padding: 6px 10px; border-radius: 8px; background: var(--night); color: #ffe6ad; font-size: 0.86rem }
.goal ul { margin: 0; padding: 0; color: var(--faint); font-size: 0.85rem; list-style: none }
.goal li { margin: 0 }
.goal b { margin-right: 8px; color: var(--brass); font-weight: 400 }
.rule-of-thumb { margin: 6px 0 0; color: var(--faint); font-size: 0.8rem }
.best { margin: 6px 0 0; font-size: 0.85rem; font-weight: 600 }
.bench.aimed-at { box-shadow: 0 0 0 2px var(--brass) }

/* How the tags fit each screen */

/* With an --own-row of 0, a room's tags go between its title and its figures, and with 1, under them.
   A list that's longer than its --most-names shows only faces. */
.tags { --own-row: 0; --most-names: 10 }
.room .tags { --most-names: 5 }

@media (width >= 1061px) { .four .room .tags { --own-row: 1; --most-names: 4 } }
@media (1061px <= width < 1240px) { .four .room .tags { --most-names: 3 } }
@media (width <= 1060px) { .room .tags { --own-row: 1 } }
@media (560px <= width <= 1060px) and (height <= 500px) { .room .tags { --most-names: 4 } }
@media (width <= 600px) { .room .tags { --most-names: 3 } .bench .tags { --most-names: 0 } }

/* Between the title and the figures, the tags keep 11.5rem clear at each end. */
.room .tags { grid-row: calc(1 + var(--own-row)); padding-inline: max(8px, 11.5rem * (1 - var(--own-row))) }

/* Lengths are told apart only from four to six, which is enough for the limits above. */
.tags:has(.sortable-row:nth-of-type(4)) .name { --length: 4 }
.tags:has(.sortable-row:nth-of-type(5)) .name { --length: 5 }
.tags:has(.sortable-row:nth-of-type(6)) .name { --length: 6 }

/* A hidden name has no size, and takes back the gap before it, but is still there for a screen reader. */
.tags .name {
  --hidden: clamp(0, var(--length, 1) - var(--most-names), 1);
  margin-left: calc(-1 * var(--hidden) * var(--name-gap));
  font-size: calc((1 - var(--hidden)) * 1em);
}

/* Dragging someone, by their body or their tag */

.room > canvas { user-select: none; -webkit-touch-callout: none }
.can-grab { cursor: grab }
.bathhouse:has(.dangling), .bathhouse:has(.dangling) * { cursor: grabbing }
.dangling { position: fixed; z-index: 10; display: flex; filter: drop-shadow(0 6px 5px #0006); pointer-events: none }
.dangling.by-body { width: 100px; translate: -50% -38px; rotate: 8deg }
.dangling.by-body > canvas { width: 100% }
.dangling.by-tag { padding: 3px 10px 3px 3px; border-radius: 20px; background: var(--raised); opacity: 0.85; translate: -19px -50% }
/* Unseen covers take all of a row's presses, and the one in its handle is on top. */
.tags .sortable-row, .tags .sortable-handle { position: relative; isolation: isolate }
.tags .sortable-handle { pointer-events: none }
.cover { display: contents; pointer-events: auto }
.cover::before { content: ""; position: absolute; z-index: -1; inset: 0 }
.sortable-row:has(.is-lifted) { opacity: 0.35 }
.cover[data-gap]::after { content: ""; position: absolute; inset-block: -5px; width: 4px; border-radius: 2px; background: var(--brass) }
.cover[data-gap="before"]::after { right: 100% }
.cover[data-gap="after"]::after { left: 100% }

/* Charts */

.chart { display: block; width: 100%; height: 180px; border-radius: 6px }
.live-chart { display: grid; flex: none; gap: 6px; padding: 8px 12px; border-radius: var(--radius); background: var(--panel) }
.live-chart h2 { margin: 0; font-size: 1rem }
.live-chart small { margin-left: 8px; color: var(--faint); font: 400 0.82rem var(--font-sans) }
.live-chart .chart { height: clamp(120px, 23vh, 240px) }
.chart-key { display: flex; flex-wrap: wrap; gap: 2px 14px; margin: 0; padding: 0; color: var(--faint); font-size: 0.78rem; list-style: none }
.chart-key li { display: flex; align-items: center; gap: 5px; margin: 0 }
.chart-key b { color: #ffe18c }
.chart-key .trail { width: 14px; height: 3px }
.chart-key .handover { width: 7px; height: 7px; border-radius: 50%; background: white }
.chart-key .bunching { width: 14px; height: 10px; border-radius: 5px; background: #9c3a3b }
.chart-key .change { height: 12px; border-left: 1px dashed var(--faint) }
.chart-key .band { width: 14px; height: 7px }
.chart-key .idle { background: #35606b }

/* The closing report */

dialog.report, dialog.help { color: var(--cream); background: var(--panel) }
dialog.report { width: min(1100px, 100vw - 24px); max-width: none; max-height: calc(100dvh - 24px); padding: 0 22px 20px }
dialog.report[open] { display: block }
.report > header { position: sticky; top: 0; z-index: 1; display: flex; flex-wrap: wrap; align-items: center; gap: 8px 18px; margin: 0; padding: 16px 0 10px; background: var(--panel) }
.report h2 { margin: 0; outline: none; font: 700 1.8rem/1.15 var(--font-heading) }
.report hgroup { flex: 1 1 18rem; gap: 2px }
.report p { margin: 0; color: var(--faint); font-size: 0.9rem }
.report .stars { color: var(--brass); font-size: 2.5rem; line-height: 1 }
.report .choices { display: flex; gap: 6px }
.line-report { display: grid; gap: 6px; margin-top: 16px }
.line-report h3 { margin: 0; font-size: 1.1rem }
.line-report > header { display: flex; flex-wrap: wrap; align-items: center; gap: 4px 10px }
.line-report .remark { color: var(--cream) }
.line-report:only-of-type .chart { height: 300px }
.figures { display: flex; flex-wrap: wrap; gap: 0 16px; margin: 0 0 0 auto; font-size: 0.85rem }
.figures div { display: flex; gap: 5px }
.figures dt { color: var(--faint); font-weight: 400 }
.figures dd { margin: 0; font-weight: 700 }

/* The shelf */

.sheet { height: 100%; max-width: 60rem; margin: auto; padding: 16px 20px; border-radius: var(--radius); background: var(--panel); overflow-y: auto }
.sheet > header { display: flex; flex-wrap: wrap; align-items: center; justify-content: space-between; gap: 8px; margin-bottom: 12px }
.sheet h2 { margin: 0; font-size: 1.4rem }
.sheet h3 { margin: 0; font-size: 1.1rem }
.own-name { overflow-wrap: anywhere; white-space: pre-wrap }
.problem, .briefing .problem, .report .problem { margin: 6px 0; color: var(--alarm); font-size: 0.85rem; font-weight: 400 }
.shelf li { display: flex; flex-wrap: wrap; align-items: center; gap: 6px 12px }
.shelf li > hgroup { flex: 1 1 14rem; gap: 0; min-width: 0 }
.shelf li > .row { --gap: 4px; flex: none }
.shelf .stars { margin-right: 4px; color: var(--brass) }
.shelf li > .shared { flex: 1 1 100%; min-width: 0 }
.shared p { margin: 0 0 4px; color: var(--faint); font-size: 0.85rem }
.shared input { width: 100% }
.keeping { display: flex; flex-wrap: wrap; align-items: center; gap: 4px 12px; margin: 8px 0; color: var(--faint) }
.broken-link { margin: 0; padding: 4px 12px; border-radius: var(--radius); color: var(--night); background: var(--alarm); font-weight: 600; text-align: center }

/* The editor */

.editor form { display: grid; gap: 18px; max-width: none; min-width: 0 }
.editor section { display: grid; gap: 10px; outline: none }
.editor label { gap: 2px; min-width: 0; font-size: 0.85rem }
.editor :is(input:not([type="checkbox"]), select) { width: 100%; min-width: 0 }
.editor .problem { margin: 0 }
.editor footer { flex-wrap: wrap }
.editor footer .problem { flex-basis: 100% }
.basics { display: grid; gap: 8px }
.basics #closing-time { max-width: 8rem }
.editor .room-fields { gap: 8px; padding: 10px; border-radius: var(--radius); background: var(--night) }
.room-fields > header { display: flex; align-items: center; justify-content: space-between }
.room-fields > button { justify-self: start }
.room-fields small { color: var(--faint) }
.burst { display: grid; grid-template-columns: 1fr 1fr 1fr auto; align-items: end; gap: 6px }
.burst .rounded { grid-column: 3 / 5 }
.drips { display: grid; grid-template-columns: 1fr 1fr; gap: 6px }
.regulars { display: grid; grid-template-columns: repeat(auto-fill, minmax(15.5rem, 1fr)); align-items: start; gap: 6px }
.regular { display: grid; grid-template-columns: 1fr auto; align-items: center; min-height: 44px; padding: 3px 10px; border-radius: var(--radius); background: var(--night) }
.regular label { display: flex; align-items: center; gap: 8px }
.regular .arrives input { width: 4rem }
.regular .problem { grid-column: 1 / 3 }

/* The timeline stays in sight, beside the form or else above it. */

.timeline { position: sticky; top: 0; z-index: 2; display: grid; grid-template-columns: auto 1fr; align-items: center; gap: 3px 12px; margin: 0 0 12px; padding: 8px 14px 8px 10px; border-radius: var(--radius); color: var(--faint); background: var(--night); box-shadow: 0 0 0 1px var(--border); font-size: 0.75rem; line-height: 18px }
.lane { position: relative; height: 18px; border-radius: 4px; background: var(--panel) }
.lane:has(.bar) { overflow: hidden }
.lane > span { position: absolute; height: 100%; color: var(--night); font-size: 0.7rem; font-weight: 700; text-align: center }
.bar { overflow: hidden; border-radius: 4px; background: var(--water) }
.arrival { width: 18px; border-radius: 50%; background: var(--brass); box-shadow: 0 0 0 1px var(--night); translate: -50% }
.axis { display: flex; grid-column: 2; justify-content: space-between }
.timeline figcaption { display: flex; flex-wrap: wrap; grid-column: 1 / 3; gap: 0 10px; margin: 0; font-size: inherit }
.timeline b { color: var(--brass) }

@media (width >= 560px) {
  .editor { display: grid; grid-template: auto 1fr / minmax(17rem, 3fr) 2fr; align-items: start; max-width: 72rem; column-gap: 16px }
  .editor > header { grid-column: 1 }
  .editor form { grid-area: 2 / 1 }
  .timeline { grid-area: 1 / 2 / 3 }
}

@media (width < 560px) {
  :root:has(.editor) { scroll-padding: 15rem 0 4rem }
}

/* The question before a night is left or deleted, or Save replaces another tab's change */

.question { display: contents }
.question dialog { color: var(--cream); background: var(--panel); overflow-wrap: anywhere }

/* The help */

dialog.help { width: min(40rem, 100vw - 24px); max-width: none; font-size: 0.92rem }
.help h2 { outline: none; font: 700 1.6rem var(--font-heading) }
.help em { color: var(--brass) }
.help ul { display: grid; gap: 5px }

/* Four rooms go two by two. */

@media (min-width: 1061px) {
  .rooms.four { display: grid; grid-template: 1fr 1fr / 1fr 1fr }
  .rooms.four .room { min-height: 240px }
}

@media (1061px <= width < 1240px) {
  .masthead { column-gap: 12px }
  .controls { gap: 2px }
}

/* A phone on its side shows one room at a time, with the bench beside it. */

@media (560px <= width <= 1060px) and (height <= 500px) {
  .bathhouse { gap: 4px; padding: 2px 8px 6px }
  .masthead { gap: 0 16px }
  .masthead h1 { font-size: 0.95rem; line-height: 1.15 }
  .masthead h1 em { display: block }
  .controls { gap: 2px }
  .clock { margin-right: 0 }
  .floor-plan { gap: 8px }

  .rooms { position: relative; margin: -2px; padding: 2px; overflow: hidden auto; scroll-padding: 2px; scroll-snap-type: y mandatory }
  /* A drag scrolls by small steps, which snapping would undo. */
  .rooms:has(.is-offered) { scroll-snap-type: none }
  .rooms .room { flex: 0 0 90%; min-height: 240px; scroll-snap-align: start }
  .live-chart { scroll-snap-align: end }

  .sidebar { position: relative; width: min(17rem, 31vw) }
  .sidebar > section { padding: 8px }
  .bench { flex: none; order: -1; min-height: 8rem }
}

@media (560px <= width < 820px) and (height <= 500px) {
  .masthead h1 { position: absolute; clip-path: inset(50%) }
  .masthead [role="tablist"] { gap: 8px }
}

@media (560px <= width < 640px) and (height <= 500px) {
  .masthead { gap: 0 6px }
  .masthead [role="tablist"] { gap: 6px }
  .masthead [role="tab"] { font-size: 0.75rem }
}

/* On any other narrow screen the page scrolls, with the controls held at the top and the bench at the bottom. */

@media (width < 560px), (width <= 1060px) and (height > 500px) {
  .bathhouse { height: auto; min-height: 100dvh; padding: 8px 8px 0 }
  .masthead { display: contents }
  .masthead h1 { font-size: 1.35rem; text-align: center }
  .masthead [role="tablist"] { justify-content: center; gap: min(2.5vw, 20px) }
  .controls { position: sticky; top: 0; z-index: 3; gap: 2px; margin: -6px -8px; padding: 6px 8px; background: var(--night) }
  .clock { margin-right: auto }
  .controls:not(:has(.clock)) { position: static; justify-content: end }
  .sheet { margin-bottom: 8px; padding: 12px; overflow: visible }
  .floor-plan { flex-direction: column; gap: 8px }
  .sidebar { display: contents }
  .briefing { order: -1 }
  .briefing .tip { min-height: 5.3em }
  .bench { position: sticky; bottom: 0; z-index: 2; flex-flow: row wrap; order: 1; gap: 0 12px; box-shadow: 0 -4px 14px #0008 }
  .sidebar > .bench { padding: 8px }
  .bench h2 { width: 100%; margin-bottom: 4px; font-size: 0.9rem }
  .bench .tags { flex-basis: 100% }
  .latecomer { gap: 4px }

  .room { --picture: 31vw; container-type: normal; flex: none; max-height: none }
  .room > canvas { flex: none; height: var(--picture) }
  .strip { padding: 6px 0 }
  .room .tags { height: auto; margin-top: calc(-1 * var(--picture) - 60px); padding-top: calc(var(--picture) + 60px) }
}

/* On a phone, Start does without its icon, and the other buttons narrow if they have to. */

@media (width < 420px), (560px <= width <= 1060px) and (height <= 500px) {
  .start { min-width: 4.5rem; padding-inline: 6px }
  .start svg { display: none }
  .controls .icon { flex-shrink: 1; min-width: 0 }
}

@media (max-width: 600px) {
  .live-chart small { display: block; margin: 0 }
  dialog.report { padding: 0 10px 14px }
  .report > header { position: static }
  .figures { gap: 0 10px; margin: 0; font-size: 0.78rem }
}
