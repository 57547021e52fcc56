@import "stet/look";

@palette { color: #5d5483 }

:root {
  --font-sans: ui-rounded, "Nunito", "Segoe UI", "Liberation Sans", system-ui, sans-serif;
  --font-heading: "Iowan Old Style", Georgia, "Liberation Serif", serif;
  --radius: 12px;
  --paper: #fbf3e4;
  --ink: #322b4d;
  --coral: #cf3f36;
  --gold: #e59a0b;
}

body {
  background: var(--paper);
}

/* The board is as large as the window's height allows, with the panel beside it. */
.game {
  display: grid;
  grid-template-columns: minmax(0, max(24rem, (100dvh - 7rem) * 1.5)) 19rem;
  gap: 0.75rem 1.25rem;
  place-content: center;
  min-height: 100dvh;
  padding: 0.75rem 1.25rem 1.25rem;
  background: var(--paper);
  color: var(--ink);
}

.game > header {
  grid-column: 1 / -1;
  display: flex;
  flex-wrap: wrap;
  align-items: center;
  justify-content: space-between;
  gap: 0.25rem 1rem;
}

h1 {
  font-size: clamp(1.35rem, 3vw, 2.2rem);
}

h1 em {
  color: var(--coral);
}

.stage {
  position: relative;
  align-self: start;
}

.stage canvas {
  display: block;
  width: 100%;
  aspect-ratio: 3 / 2;
  border-radius: 14px;
  box-shadow: 0 10px 30px -10px rgb(50 43 77 / 0.55);
}

.hold-area {
  cursor: pointer;
  touch-action: none;
  user-select: none;
  -webkit-user-select: none;
  -webkit-tap-highlight-color: transparent;
}

aside {
  display: flex;
  flex-direction: column;
  gap: 0.75rem;
}

.prompt {
  display: grid;
  gap: 0.4rem;
  margin-top: auto;
}

.prompt p {
  font-size: 0.85rem;
  text-align: center;
}

.prompt .urgent {
  color: var(--coral);
}

.blindfold {
  display: flex;
  align-items: center;
  justify-content: center;
  gap: 0.6rem;
  width: 100%;
  height: 4rem;
  margin-bottom: 5px;
  border-radius: 1rem;
  background: var(--coral);
  box-shadow: 0 5px 0 #8f2620;
  color: white;
  font-size: 1.15rem;
  font-weight: 700;
}

.blindfold[aria-pressed="true"] {
  translate: 0 5px;
  background: #a92f28;
  box-shadow: none;
}
