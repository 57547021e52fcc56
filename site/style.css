@import "stet/look";

@palette { color: #5d5483 }

:root {
  --font-sans: ui-rounded, "Nunito", "Segoe UI", "Liberation Sans", system-ui, sans-serif;
  --font-heading: "Iowan Old Style", Georgia, "Liberation Serif", serif;
  --radius: 12px;
  --paper: #fbf3e4;
  --ink: #322b4d;
  --coral: #cf3f36;
  --gold: #e59a0b;
}

body {
  background: var(--paper);
}

/* The board is as large as the window's height allows, with the panel beside it. Its sides are
   as 3 to 2, and it gets the height that's left by the rest of the page. */
.game {
  /* A header for fingers, its gap and the padding come to 5.5rem, and 1.5rem is spare. */
  --rest-of-page: 7rem;
  display: grid;
  grid-template-columns: minmax(0, max(24rem, (100dvh - var(--rest-of-page)) * 1.5)) 19rem;
  gap: 0.75rem 1.25rem;
  place-content: center;
  min-height: 100dvh;
  padding: 0.75rem 1.25rem 1.25rem;
  background: var(--paper);
  color: var(--ink);
}

.game > header {
  grid-column: 1 / -1;
  display: flex;
  flex-wrap: wrap;
  align-items: center;
  justify-content: space-between;
  gap: 0.25rem 1rem;
}

h1,
h2,
p {
  margin: 0;
}

h1 {
  font-size: clamp(1.35rem, 3vw, 2.2rem);
}

h1 em {
  color: var(--coral);
}

.stage {
  position: relative;
  align-self: start;
}

.stage canvas {
  display: block;
  width: 100%;
  aspect-ratio: 3 / 2;
  border-radius: 14px;
  box-shadow: 0 10px 30px -10px rgb(50 43 77 / 0.55);
}

/* The button and its hint */

.hold-area {
  cursor: pointer;
  touch-action: none;
  user-select: none;
  -webkit-user-select: none;
  -webkit-tap-highlight-color: transparent;
}

aside {
  display: flex;
  flex-direction: column;
  gap: 0.75rem;
}

.prompt {
  display: grid;
  gap: 0.4rem;
  margin-top: auto;
}

.prompt p {
  font-size: 0.95rem;
  font-weight: 700;
  text-align: center;
}

.prompt .urgent {
  color: var(--coral);
}

.blindfold {
  display: flex;
  align-items: center;
  justify-content: center;
  gap: 0.6rem;
  width: 100%;
  height: 4rem;
  margin-bottom: 5px;
  border-radius: 1rem;
  background: var(--coral);
  box-shadow: 0 5px 0 #8f2620;
  color: white;
  font-size: 1.15rem;
  font-weight: 700;
}

.blindfold[aria-pressed="true"] {
  translate: 0 5px;
  background: #a92f28;
  box-shadow: none;
}

/* The gauges and the rooms */

.panel {
  padding: 0.75rem 1rem;
  border: 1px solid #eadfca;
  border-radius: 14px;
  background: #fffdf8;
}

.bar {
  display: flex;
  flex: 1;
  height: 0.6rem;
  overflow: hidden;
  border-radius: 1rem;
  background: #e7e1d8;
}

.bar > span {
  background: var(--bar, #5d5483);
}

.battery,
.share {
  display: flex;
  align-items: center;
  gap: 0.4rem;
  font-size: 0.875rem;
}

.battery b,
.share b {
  width: 2.4rem;
  font-variant-numeric: tabular-nums;
  text-align: right;
}

.bin {
  display: flex;
  justify-content: space-between;
  margin-top: 0.25rem;
  font-size: 0.875rem;
  font-variant-numeric: tabular-nums;
}

/* The words stay still while the figure grows. */
.bin p:last-child b {
  display: inline-block;
  min-width: 3.1rem;
  text-align: right;
}

.battery { --bar: #2fb583 }
.battery.low { --bar: var(--coral); color: var(--coral) }

/* Each room's bar is the color of its floor. */
[data-room="living_room"] { --bar: #eeab55 }
[data-room="bedroom"] { --bar: #cf93d6 }
[data-room="kitchen"] { --bar: #62c295 }
[data-room="study"] { --bar: #ee8058 }
[data-room="bathroom"] { --bar: #63b8ea }

.total p {
  display: flex;
  align-items: baseline;
  justify-content: space-between;
  font-size: 0.875rem;
  font-variant-numeric: tabular-nums;
}

.total strong {
  font-size: 2.2rem;
  line-height: 1.2;
}

.goals {
  position: relative;
  margin-top: 0.5rem;
  height: 2.4rem;
}

.goals small {
  position: absolute;
  top: -0.35rem;
  display: grid;
  justify-items: center;
  translate: -50%;
  font-size: 0.7rem;
}

.goals svg {
  width: 1.2rem;
  height: 1.2rem;
  fill: white;
}

.reached svg {
  fill: #ffcf40;
  stroke: var(--gold);
}

.rooms {
  padding: 0.25rem 0.5rem;
}

.panel.rooms :is(div, table, th, td) {
  border: 0;
  background: none;
  box-shadow: none;
}

.panel.rooms :is(th, td) {
  height: 1.65rem;
  padding: 0 0.5rem;
}

/* The verdict */

.verdict {
  display: grid;
  flex: 1;
  gap: 0.6rem;
  align-content: center;
  border: 2px solid var(--ink);
  outline: none;
  text-align: center;
}

.verdict .stars {
  color: #c9c0b2;
  font-size: 2.6rem;
  line-height: 1;
}

.verdict h2 {
  font-size: 1.45rem;
}

.verdict .row {
  justify-content: center;
}

/* The toolbar and the list of apartments */

/* Its labels take two lines before the header takes another row. */
.modes {
  flex: 1 1 min-content;
  flex-wrap: nowrap;
  max-width: max-content;
  padding: 0;
}

.modes kbd {
  color: inherit;
}

.modes button {
  flex: auto;
  gap: 0.4rem;
  padding-block: 0;
  line-height: 1.05;
  white-space: normal;
}

.modes button[aria-pressed="true"] {
  background: var(--ink);
  color: white;
}

/* It's as tall as its row, and makes that no taller. */
.tap-mode {
  align-self: stretch;
  width: 2.75rem;
  height: auto;
  min-height: 0;
  padding: 0;
  font-size: 0.75rem;
  line-height: 1.05;
  white-space: normal;
}

.tap-mode[aria-pressed="true"] {
  background: var(--coral);
  color: white;
}

.toolbar {
  --gap: 0.25rem;
  margin-left: auto;
}

.toolbar > b {
  margin-right: 0.5rem;
  font-size: 0.875rem;
}

.directory {
  width: 44rem;
}

.directory header {
  display: flex;
  align-items: start;
  justify-content: space-between;
}

.doors {
  display: grid;
  grid-template-columns: repeat(auto-fill, minmax(3.3rem, 1fr));
  gap: 0.35rem;
  margin-top: 1rem;
}

.door {
  display: grid;
  gap: 0;
  justify-content: center;
  padding: 0.55rem 0 0.25rem;
  border-radius: 1.2rem 1.2rem 0.25rem 0.25rem;
  background: var(--paper);
  line-height: 1.2;
  text-align: center;
}

.door:hover {
  background: #f5e2bd;
}

.door[aria-current] {
  background: var(--ink);
  color: white;
}

.door > span {
  font-size: 0.75rem;
}

.earned {
  color: var(--gold);
}

/* The key to the picture */

.guide {
  padding: 0 0.5rem;
  font-size: 0.875rem;
}

.deep-rules {
  margin-top: 0.4rem;
}

.guide ul {
  margin: 0.5rem 0 0;
  padding: 0;
}

.guide li {
  display: flex;
  align-items: center;
  gap: 0.6rem;
  margin: 0.1rem 0;
}

.guide i {
  width: 30px;
  height: 14px;
}

.dots { background: radial-gradient(circle, currentColor 3px, transparent 3.5px) 0 0 / 10px 14px }
.dots.covered { color: var(--coral) }
.tasseled { border-inline: 3px dotted #fff8e7; background: #121016 }
.hatched { background: repeating-linear-gradient(135deg, #9c94b3 0 5px, #756c98 5px 7px) }

/* Smaller screens

   The rules above are for a large window. Below come the header, the verdict, and then the layouts
   of a wide screen and of an upright one. A screen gets all that's in the queries that it matches.
   None overrides another, except where an upright phone moves its header for the verdict.
   test/sizes.py tries both sides of each length in the queries, so give those in px. */

/* A tight header has the title and the best on two lines each, which leaves room for the switch. */
@media (orientation: portrait), (width <= 1000px), (height <= 580px) {
  .game > header { column-gap: 0.5rem }
  h1 { font-size: 1rem; line-height: 1.1 }
  h1 em { display: block }
  .modes button { gap: 0.25rem; padding-inline: 0.4rem; font-size: 0.8125rem }
  .toolbar > b { width: min-content; margin-right: 0.25rem; line-height: 1.1; text-align: center }
  .toolbar > button:not(.icon) { gap: 0.25rem }

  @media (width > 350px) {
    .toolbar { --gap: 0.125rem }
    .toolbar > button:not(.icon) { padding-inline: 0.5rem }
  }

  /* The narrowest keep the toolbar to one row, even with a best. */
  @media (width <= 350px) {
    .toolbar { --gap: 0px }
    .toolbar > button:not(.icon) { padding-inline: 0.375rem; font-size: 0.8125rem }
  }

  /* The smallest phones, on their side, have room only for the controls. */
  @media (orientation: landscape) and (width <= 630px) {
    h1 { position: absolute; clip-path: inset(50%) }
  }
}

@media (pointer: coarse) {
  .modes kbd { display: none }
}

/* Under the board, or in a short window, the verdict is small enough to be seen with the board. */
@media (orientation: portrait), (height <= 690px) {
  .verdict {
    display: flex;
    flex-wrap: wrap;
    align-items: center;
    justify-content: center;
    gap: 0.3rem 0.5rem;
    padding: 0.4rem 0.5rem;
  }

  .verdict .stars { font-size: 1.5rem }
  .verdict h2 { font-size: 1.1rem }
  .verdict p { font-size: 0.875rem; line-height: 1.3 }
  .verdict :is(p, .row) { width: 100% }
}

/* A wide screen keeps the red button in view by leaving things out of the panel. */
@media (orientation: landscape) {
  /* On a laptop, a deep clean has more to say than fits, so its words take turns with the rooms. */
  @media (690px < height <= 830px) {
    .deep.ready .rooms, .deep:not(.ready) .guide p { display: none }
  }

  /* A short window leaves out the rooms until the run is over. */
  @media (520px < height <= 690px) {
    aside:has(.prompt) .rooms { display: none }
    .deep .guide { font-size: 0.8rem; line-height: 1.3 }

    @media (height <= 580px) {
      .deep .guide ul { display: none }
    }
  }

  /* A phone on its side has no rooms, and just one paragraph of the guide. */
  @media (height <= 520px) {
    .game { padding-block: 0.25rem 0.5rem; row-gap: 0.25rem }
    aside { gap: 0.4rem }
    .rooms, .guide ul, .deep .guide p:not(.deep-rules) { display: none }
    .deep .gauges { padding-block: 0.25rem }
    .deep .guide { font-size: 0.8rem; line-height: 1.3 }
    .deep-rules { margin: 0 }
    .blindfold { height: 3rem }

    /* On the shortest, the board shrinks, and the guide goes under the red button. */
    @media (height <= 350px) {
      .game {
        /* This is a header for fingers, its gap and the padding, with nothing spare. */
        --rest-of-page: 3.75rem;
        grid-template-columns: minmax(0, min(24rem, (100dvh - var(--rest-of-page)) * 1.5)) 19rem;
      }

      .game:not(.deep) .gauges { padding-block: 0.25rem }
      .total strong { font-size: 1.75rem }
      .prompt { gap: 0.15rem }
      .guide { order: 1 }
    }
  }
}

/* On an upright screen the board stands on end. The verdict takes the prompt's place, and the
   rooms and the guide take the first rows that are free. */
@media (orientation: portrait) {
  .game { align-content: start; padding-inline: 0.75rem; padding-bottom: 1.5rem }
  aside { display: contents }
  .game > header { grid-area: header; justify-content: space-around; row-gap: 0.125rem }
  .gauges { grid-area: gauges; display: grid; gap: 0 0.75rem; padding-block: 0.4rem }
  .stage { grid-area: board }
  .prompt, .verdict { grid-area: prompt }
  .rooms, .guide { grid-column: 1 / -1 }
  .deep .rooms { order: 1 }

  .toolbar { margin-left: 0 }
  .stage canvas { aspect-ratio: 2 / 3 }
  .total strong { min-width: 3rem }
  .total p span { display: none }
  .goals { height: auto }
  .goals small { top: -0.15rem; font-size: 0 }
  .goals svg { width: 0.85rem; height: 0.85rem }
  .bin { grid-column: 1 / -1; margin: 0; line-height: 1.2 }

  /* A tall screen has its gauges in a strip above the board. */
  @media (height > 639px) {
    .game {
      /* Two rows of header for fingers, the gauges, the prompt, their gaps and the padding come to
         17rem, and 1rem is spare. */
      --rest-of-page: 18rem;
      --board-width: calc((100svh - var(--rest-of-page)) / 1.5);
      grid-template-columns: minmax(0, max(23rem, var(--board-width)));
      grid-template-areas: "header" "gauges" "board" "prompt";
      gap: 0.375rem;
      padding-top: 0.5rem;
    }

    .stage { justify-self: center; width: min(100%, max(15rem, var(--board-width))) }
    .gauges { grid-template-columns: 1fr 1.3fr }
    .total { display: flex; align-items: center }
    .total strong { font-size: 1.25rem }
    .goals { flex: 1; margin-top: 0 }
    .deep .blindfold { height: 3rem }

    /* On a phone, buttons for fingers make the header too tall to share the screen with the
       verdict. So it goes below the rooms, clear of a finger that's still tapping. */
    @media (width <= 480px) and (pointer: coarse) {
      .game:has(.verdict) {
        grid-template-areas: "gauges" "board" "prompt" "." "header";
        gap: 0.25rem;
        padding-top: 0.25rem;
      }
    }
  }

  /* A short phone has no height to spare, so its gauges go beside the board. */
  @media (height <= 639px) {
    .game {
      /* Two rows of header for fingers, the prompt, their gaps and the top padding come to
         nearly 11rem, and 0.5rem is spare. */
      --rest-of-page: 11.5rem;
      --board-width: calc((100svh - var(--rest-of-page)) / 1.5);
      grid-template-columns: minmax(0, min(15rem, var(--board-width))) minmax(5.5rem, 1fr);
      grid-template-areas: "header header" "board gauges" "prompt prompt";
      gap: 0.25rem 0.5rem;
      padding-top: 0.25rem;
    }

    .gauges {
      grid-template-columns: minmax(0, 1fr);
      align-content: space-evenly;
      padding-inline: 0.5rem;
    }

    .total strong { font-size: 1.75rem }
    .goals { margin-top: 0.25rem }
    .battery { flex-wrap: wrap; gap: 0.2rem }
    .battery .bar { flex-basis: 100% }
    .battery b, .bin p:last-child b { text-align: left }
    .bin { flex-direction: column; gap: 1rem }
    .bin b, .bin p:last-child b { display: block; font-size: 1.15rem }
    .prompt { gap: 0.15rem }
    .blindfold { height: 3rem }

    /* Here the header always goes below the rooms, to make room for the verdict. */
    .game:has(.verdict) {
      grid-template-areas: "board gauges" "prompt prompt" ". ." "header header";
      column-gap: 0.25rem;
    }
  }
}
