@import "stet/look";

@palette { color: #f0b849; gray: cool }

:root {
  --radius: 10px;
  --font-heading: "Iowan Old Style", "Palatino Linotype", Palatino, Georgia, "Liberation Serif", serif;
  --night: #0b2229;
  --panel: #13343d;
  --raised: #1e4853;
  --cream: #f7f1e1;
  --faint: #a6c4c7;
  --brass: #f0b849;
  --water: #6cccf5;
  --steady: #6fdca4;
  --alarm: #ff8570;
}

body { background: var(--night) }

/* The frame */

.bathhouse {
  display: flex;
  flex-direction: column;
  gap: 10px;
  max-width: 1700px;
  height: 100dvh;
  margin: auto;
  padding: 10px 16px 14px;
  color: var(--cream);
  background: var(--night);
}

.masthead { display: flex; flex-wrap: wrap; align-items: center; gap: 8px 24px }
.masthead h1 { margin: 0; font-size: 1.55rem; white-space: nowrap }
.masthead h1 em { color: var(--brass) }
.controls { display: flex; align-items: center; gap: 6px; margin-left: auto }
.clock { margin-right: 8px; font-size: 1.5rem; font-weight: 700; font-variant-numeric: tabular-nums }
.clock.stopped { color: var(--faint) }
.start { min-width: 7rem }
.bathhouse > main { flex: 1; min-height: 0 }
.night, .floor-plan { height: 100%; padding: 0 }
.floor-plan { display: flex; gap: 12px }
.masthead [role="tablist"] { border: 0; box-shadow: none }
.masthead [role="tab"] { flex-direction: column; gap: 0; line-height: 1.2 }
.night-stars { color: var(--brass); font-size: 0.72rem }

/* The rooms */

.rooms { display: flex; flex: 1; flex-direction: column; gap: 8px; min-width: 0 }

.room {
  position: relative;
  display: flex;
  flex: 1;
  flex-direction: column;
  min-height: 150px;
  max-height: 560px;
  border-radius: var(--radius);
  background: var(--panel);
}

.room.in-danger { box-shadow: 0 0 0 2px var(--alarm), 0 0 22px var(--alarm) }
.room > canvas { flex: 1 1 0; width: 100%; min-height: 0; border-radius: var(--radius) var(--radius) 0 0 }
.strip { display: flex; align-items: center; gap: 10px; height: 48px; padding: 0 12px }
.strip hgroup { flex: none; width: 10.5rem; gap: 0 }
.strip h2 { margin: 0; font-size: 1.1rem; line-height: 1.15 }
.pipe { margin: 0; color: var(--faint); font-size: 0.8rem; font-variant-numeric: tabular-nums }
.readout { display: flex; flex: none; align-items: center; justify-content: end; gap: 8px; width: 11rem; margin-left: auto }
.flood { min-width: 3.4rem; color: var(--water); font-size: 1.2rem; font-weight: 700; text-align: right; white-space: nowrap }
.flood.high { color: var(--brass) }
.in-danger .flood { color: var(--alarm) }

.mood { padding: 2px 9px; border-radius: 1rem; background: var(--raised); font-size: 0.78rem; font-weight: 600; white-space: nowrap }
.mood-rhythm { color: var(--night); background: var(--steady) }
.mood-chaos { color: var(--night); background: var(--alarm) }
.mood-settling { color: var(--night); background: var(--brass) }

/* Name tags, and the bench */

.tags { display: flex; flex: 1; flex-wrap: wrap; align-items: center; justify-content: center; gap: 4px; min-height: 40px; border-radius: 20px }
.tags:not(:has(.sortable-row))::before { content: "Drop a bather here"; flex: 1; border: 1px dashed #4b7680; border-radius: 20px; color: var(--faint); font-size: 0.8rem; line-height: 36px; text-align: center }
.tags .sortable-row { gap: 0; padding: 3px 10px 3px 2px; border: 0; border-radius: 20px; color: var(--cream); background: var(--raised); cursor: grab }
.tags .sortable-handle { width: 24px; min-width: 0; margin-right: -3px; color: var(--faint) }
.tag { position: relative; display: inline-flex; align-items: center; gap: 11px; font-size: 0.85rem; font-weight: 600; white-space: nowrap }
.portrait { width: 32px; height: 32px }

/* A room's list lies over its whole picture, so that a tag can be dropped anywhere in the room. */
.room .tags { position: absolute; inset: 0; align-content: end; justify-content: space-evenly; padding: 0 11.5rem 5px; pointer-events: none }
.room .sortable-row { pointer-events: auto }

.strength {
  position: absolute;
  bottom: -2px;
  left: 22px;
  width: 19px;
  border-radius: 50%;
  color: var(--night);
  background: var(--cream);
  font-size: 12px;
  font-weight: 700;
  line-height: 19px;
  text-align: center;
}

.sidebar { display: flex; flex: none; flex-direction: column; gap: 10px; width: 17rem }
.sidebar > section { padding: 12px 14px; border-radius: var(--radius); background: var(--panel) }
.sidebar h2 { margin: 0 0 6px; font-size: 1.1rem }
.bench .tags { justify-content: start }
.latecomer { display: flex; align-items: center; gap: 8px; margin: 6px 0 0; color: var(--faint) }
.latecomer .portrait { opacity: 0.5 }
.briefing p { margin: 0; font-size: 0.9rem; line-height: 1.45 }
/* The tip keeps its height, so that the bench doesn't move as the words change. */
.briefing .tip { min-height: 5.8em; margin-top: 10px; padding-left: 10px; border-left: 3px solid var(--brass); color: #ffe6ad; font-size: 0.86rem }
.goal { margin-top: auto }
.goal ul { margin: 0; padding: 0; color: var(--faint); font-size: 0.85rem; list-style: none }
.goal li { margin: 0 }
.goal b { margin-right: 8px; color: var(--brass); font-weight: 400 }
.best { margin: 6px 0 0; font-size: 0.85rem; font-weight: 600 }
.bench.aimed-at { box-shadow: 0 0 0 2px var(--brass) }

/* Dragging a bather out of the picture */

.room > canvas { user-select: none; -webkit-touch-callout: none }
.can-grab { cursor: grab }
.bathhouse:has(.dangling), .bathhouse:has(.dangling) * { cursor: grabbing }
.dangling { position: fixed; z-index: 10; width: 100px; translate: -50% -38px; rotate: 8deg; filter: drop-shadow(0 6px 5px #0006); pointer-events: none }

/* Charts */

.chart { display: block; width: 100%; height: 180px; border-radius: 6px }
.live-chart { display: grid; flex: none; gap: 6px; padding: 8px 12px; border-radius: var(--radius); background: var(--panel) }
.live-chart h2 { margin: 0; font-size: 1rem }
.live-chart small { margin-left: 8px; color: var(--faint); font: 400 0.82rem var(--font-sans) }
.live-chart .chart { height: clamp(120px, 23vh, 240px) }
.chart-key { display: flex; flex-wrap: wrap; gap: 2px 14px; margin: 0; padding: 0; color: var(--faint); font-size: 0.78rem; list-style: none }
.chart-key li { display: flex; align-items: center; gap: 5px; margin: 0 }
.chart-key b { color: #ffe18c }
.chart-key .trail { width: 14px; height: 3px }
.chart-key .handover { width: 7px; height: 7px; border-radius: 50%; background: white }
.chart-key .bunching { width: 14px; height: 10px; border-radius: 5px; background: #9c3a3b }
.chart-key .change { height: 12px; border-left: 1px dashed var(--faint) }
.chart-key .band { width: 14px; height: 7px }
.chart-key .idle { background: #35606b }

/* The closing report */

dialog.report, dialog.help { color: var(--cream); background: var(--panel) }
dialog.report { width: min(1100px, 100vw - 24px); max-width: none; max-height: calc(100dvh - 24px); padding: 0 22px 20px }
dialog.report[open] { display: block }
.report > header { position: sticky; top: 0; z-index: 1; display: flex; flex-wrap: wrap; align-items: center; gap: 8px 18px; margin: 0; padding: 16px 0 10px; background: var(--panel) }
.report h2 { margin: 0; outline: none; font: 700 1.8rem/1.15 var(--font-heading) }
.report hgroup { flex: 1 1 18rem; gap: 2px }
.report p { margin: 0; color: var(--faint); font-size: 0.9rem }
.report .stars { color: var(--brass); font-size: 2.5rem; line-height: 1 }
.report .choices { display: flex; gap: 6px }
.line-report { display: grid; gap: 6px; margin-top: 16px }
.line-report h3 { margin: 0; font-size: 1.1rem }
.line-report > header { display: flex; flex-wrap: wrap; align-items: center; gap: 4px 10px }
.line-report .remark { color: var(--cream) }
.line-report:only-of-type .chart { height: 300px }
.figures { display: flex; flex-wrap: wrap; gap: 0 16px; margin: 0 0 0 auto; font-size: 0.85rem }
.figures div { display: flex; gap: 5px }
.figures dt { color: var(--faint); font-weight: 400 }
.figures dd { margin: 0; font-weight: 700 }

/* The help */

dialog.help { width: min(40rem, 100vw - 24px); max-width: none; font-size: 0.92rem }
.help h2 { outline: none; font: 700 1.6rem var(--font-heading) }
.help em { color: var(--brass) }
.help ul { display: grid; gap: 5px }
