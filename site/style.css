@import "stet/look";

@palette { color: #f08a3c; gray: warm }

:root {
  --font-heading: "Iowan Old Style", "Palatino Linotype", Georgia, serif;
  background: #130d0b;
}

body { background: none }

/* The stage is as large as the window's height allows, and the rest stands beside it. */
main {
  --side: 21rem;
  --stage: max(44rem, (100dvh - 6.5rem) * 900 / 680);
  max-width: calc(var(--stage) + var(--side) + 4rem);
  margin: auto;
  padding: 0 1.25rem 1rem;
  background: none;
}

.play {
  display: grid;
  grid-template-columns: minmax(0, 1fr) var(--side);
  gap: 0.9rem 1.5rem;
}

.stage {
  position: relative;
  aspect-ratio: 900 / 680;
  overflow: hidden;
  border-radius: 10px;
  cursor: pointer;
  touch-action: none;
  user-select: none;
  -webkit-user-select: none;
}

.stage canvas {
  position: absolute;
  width: 100%;
  height: 100%;
}

#chart {
  display: block;
  width: 100%;
  aspect-ratio: 340 / 190;
}

.figures {
  display: grid;
  grid-auto-flow: column;
  grid-auto-columns: 1fr;
  gap: 0;
  margin: 0;
  font-variant-numeric: tabular-nums;
  white-space: nowrap;
}

.figures dt { color: var(--muted-foreground); font-size: 0.78rem; font-weight: normal }
.figures dd { margin: 0; font-size: 1.1rem; font-weight: 600 }
.instruments .figures { grid-template-columns: 1fr 1fr 2fr }
.warm { color: #ff8b42 }
.positive { color: #ff7a96 }
.negative { color: #68c8ff }
