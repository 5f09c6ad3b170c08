@import "stet/look";

@palette { color: #d92b2b; gray: warm }

:root { --paper: #fff8e8; --ink: #1b1145; --radius: 10px; }

html, body { margin: 0; height: 100%; overflow: hidden; color: var(--ink); background: #3fa9ec; }
main { position: fixed; inset: 0; }
canvas { position: fixed; inset: 0; width: 100%; height: 100%; touch-action: none; cursor: crosshair; }

.panel {
  position: fixed;
  border-radius: 14px;
  background: var(--paper);
  box-shadow: 0 3px 0 rgb(27 17 69 / 0.3);
  user-select: none;
}

.scoreboard { top: 12px; left: 12px; width: 330px; padding: 10px 14px; pointer-events: none; }
.scoreboard hgroup { display: flex; flex-flow: row wrap; justify-content: space-between; gap: 0 4px; }
.scoreboard h1 { width: 100%; font: italic 800 1.25rem/1.15 Georgia, serif; color: #d92b2b; white-space: nowrap; }
.scoreboard p, .scoreboard dt { margin: 0; font-size: 0.7rem; }
.scoreboard dl { display: grid; grid-template-columns: 1fr 1.25fr 1fr 1.2fr; gap: 0; margin: 6px 0; }
.scoreboard dd { margin: 0; font-weight: 700; line-height: 1.2; font-variant-numeric: tabular-nums; }
.scoreboard .marks { display: flex; align-items: center; gap: 3px; color: var(--ink); }
.scoreboard .no-kettles { font-weight: 700; color: #b01818; }
.marks b + .kettles { margin-left: 5px; }
.kettles { display: inline-flex; flex: none; vertical-align: middle; }
.kettles svg { width: 1.2em; fill: #ff9a30; stroke: var(--ink); stroke-width: 1.8; stroke-linejoin: round; }
.announcer .kettles { margin-left: 6px; font-size: 1.25em; }
.footing-firm { color: #0b7a4b; }
.footing-slippery { color: #a85a00; }
.footing-hopeless { color: #d92b2b; }

.grease-bar { display: flex; height: 8px; margin-bottom: 3px; overflow: hidden; border-radius: 4px; }
.grease-bar span { background: currentColor; transition: width 0.5s; }
.grease-key { display: flex; flex-wrap: wrap; justify-content: space-between; white-space: nowrap; }
.on-pole { color: var(--ink); }
.on-people { color: #8a3fd0; }
.on-ground { color: #0a7a94; }

.tools { bottom: 10px; left: 12px; display: flex; padding: 2px; }
.tools button { color: var(--ink); }
.tools [aria-pressed="true"] { background: #ffd21f; }

.announcer {
  inset: auto 342px 10px;
  display: flex;
  align-items: center;
  gap: 12px;
  width: fit-content;
  margin: 0 auto;
  padding: 6px 18px;
  font-weight: 600;
  text-align: center;
  pointer-events: none;
}

.announcer p { display: inline; }
.announcer button { flex: none; pointer-events: auto; }

/* The words go above the buttons, rather than be squeezed beside them. */
.announcer.is-over { flex-wrap: wrap; justify-content: center; gap: 4px 8px; padding-inline: 10px; line-height: 1.25; }
.is-over .words { flex: 1 1 14em; }
.is-over .choices { display: flex; gap: 4px; }

.squares > header, .squares form { display: flex; flex-direction: row; justify-content: space-between; align-items: end; gap: 8px; }
.squares label { flex: 1; min-width: 0; }
.squares form button { align-self: end; }
.squares :is(th, td) { padding-inline: 4px; white-space: normal; }
.squares :is(th, td):first-child { text-align: start; }
.squares td button { font-weight: 700; white-space: nowrap; }

@media (max-width: 1250px) {
  .announcer { inset: auto 130px 10px 314px; font-size: 0.8rem; }
}

/* The buttons are larger on a touch screen. */
@media (pointer: coarse) {
  .announcer { left: 424px; }
}

/* There's no room for the end of the day between the toolbar and the zoom buttons. */
@media (max-width: 1000px) {
  .announcer.is-over { inset: auto 56px 62px 12px; }
}

/* A small window has little sky to spare, and the prizes take the middle fifth of it. */
@media (max-width: 900px), (max-height: 500px) {
  .scoreboard { top: 8px; left: 8px; width: min(310px, 40vw - 8px); padding: 2px 8px 5px; }
  .scoreboard h1 { display: none; }
  .scoreboard p, .scoreboard dt { line-height: 1.2; }
  .scoreboard dl { margin: 2px 0; }
}

@media (max-width: 820px) {
  .announcer { inset: auto 56px 58px 12px; }
}

@media (max-width: 740px) and (orientation: landscape) {
  .scoreboard p, .scoreboard dt { font-size: 0.6rem; }
  .scoreboard dd { font-size: 0.75rem; }
}

/* The spyglass goes below this. */
@media (max-width: 740px) and (orientation: portrait) {
  .scoreboard { right: 8px; width: auto; }
}

@media (max-width: 460px) {
  .squares { padding: 14px 10px; }
  .squares table { font-size: 0.75rem; }
}

/* The toolbar needs the whole row, so the zoom buttons stand in a column above it. */
@media (max-width: 530px) {
  .tools { left: 6px; max-width: calc(100vw - 12px); }
  .tools button { flex: 0 1 auto; min-width: 0; }
  .zoom { position: fixed; right: 0; bottom: 54px; }
  .zoom > * { flex-direction: column; }
}
