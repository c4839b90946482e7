@import "stet/look";

/* First come the parts of the page, as they are in any window. Every query about the window's
   size is at the end, under "Layouts" and "Short windows". */

@palette { color: #f08a3c; gray: warm }

:root {
  --font-heading: "Iowan Old Style", "Palatino Linotype", Georgia, serif;
  --gold: #ffcc40;
  --unearned: #47382f;
  background: #130d0b;
}

body { background: none }

/* The page is no wider than it takes for the picture to fill the window's height. */
main {
  --picture-ratio: 900 / 680;
  --chart-ratio: 340 / 190;
  --side: 21rem;
  --stage: max(44rem, (100dvh - 6.5rem) * var(--picture-ratio));
  max-width: calc(var(--stage) + var(--side) + 4rem);
  margin: auto;
  padding: 0 1.25rem 1rem;
  background: none;
}

.play { display: grid; gap: 0.9rem 1.5rem; padding: 0 }

/* The header. This is its slim form, and a layout that has room makes it larger. */

main > header {
  display: flex;
  align-items: center;
  gap: 0.5rem 1.5rem;
  padding: 0.3rem 0;
}

hgroup { margin-inline-end: auto }
h1, h2 { color: #f6e3c5; font-family: var(--font-heading) }
h1 { font-size: 1.3rem; line-height: 1.1 }
h2 { font-size: 1.4rem }
hgroup p { display: none; margin: 0; font: italic 1rem var(--font-heading) }

[role=tablist] { gap: 0.3rem; margin: 0; border: 0; box-shadow: none }

[role=tab] {
  flex-direction: column;
  justify-content: center;
  gap: 0.15rem;
  width: 2.6rem;
  height: 2.4rem;
  margin: 0;
  padding: 0;
  border: 1px solid #3b2d26;
  border-radius: 6px;
  font: bold 1.15rem / 1 var(--font-heading);
}

[role=tab][aria-selected=true] { border-color: #f08a3c; background: #3a1f10; box-shadow: none }

.stars { display: flex; gap: 1px }
.stars svg { width: 0.65rem; height: 0.65rem; color: var(--unearned); fill: currentColor }
.stars .earned { color: var(--gold) }

.tools { display: flex }
.tools svg { width: 1.3rem; height: 1.3rem }

/* The brief */

.brief p { margin: 0.3rem 0 0.7rem; color: #d5c7b8; font-size: 0.95rem }
.controls, .best { max-width: 30rem }
/* The widths suit the labels, and are fixed so that nothing moves when "Pause" becomes "Resume". */
.controls { display: grid; grid-template-columns: 1.15fr 0.7fr 1fr 1.1fr 1fr; gap: 0.3rem }
.controls button { flex-direction: column; gap: 0.1rem; height: auto; padding: 0.3rem 0 }
.best { justify-content: space-between; margin-bottom: 0.4rem }
.best strong { color: var(--gold); font-weight: 600 }

/* The picture */

.stage {
  position: relative;
  align-self: start;
  aspect-ratio: var(--picture-ratio);
  overflow: hidden;
  border-radius: 10px;
}

.stage, .heat {
  cursor: pointer;
  -webkit-tap-highlight-color: transparent;
  touch-action: none;
  user-select: none;
  -webkit-user-select: none;
}

.stage canvas {
  position: absolute;
  width: 100%;
  height: 100%;
}

.caption {
  position: absolute;
  /* However small the picture is, this stays below the labels in its corners. */
  inset: max(14%, 2.1rem) 8% auto;
  width: fit-content;
  margin: auto;
  padding: 0.45em 1.1em;
  border: 1px solid #6b4527;
  border-radius: 1.3em;
  background: #1a100ce6;
  color: #f6e3c5;
  font: clamp(0.9rem, 1.5vw, 1.25rem) / 1.25 var(--font-heading);
  text-align: center;
  text-wrap: balance;
  pointer-events: none;
}

.caption:empty { opacity: 0 }

.practice, .raked {
  position: absolute;
  top: 0.4rem;
  margin: 0;
  padding: 0.2em 0.8em;
  border-radius: 1em;
  background: #f6e3c5;
  color: #3a1403;
  font: bold 0.95rem / 1.25 var(--font-heading);
  pointer-events: none;
}

.practice { left: 0.5rem }
.raked { right: 0.5rem }

/* The instruments and the score */

#chart {
  display: block;
  width: 100%;
  aspect-ratio: var(--chart-ratio);
}

.figures {
  display: grid;
  grid-auto-flow: column;
  grid-auto-columns: 1fr;
  gap: 0;
  margin: 0;
  font-variant-numeric: tabular-nums;
  white-space: nowrap;
}

.figures dt { color: var(--muted-foreground); font-size: 0.78rem; font-weight: normal }
.figures dd { margin: 0; font-size: 1.1rem; font-weight: 600 }
.instruments .figures { grid-template-columns: 1fr 1fr 2fr }
.warm { color: #ff8b42 }
.positive { color: #ff7a96 }
.negative { color: #68c8ff }

.scoreboard .figures { padding: 0.5rem 0; border-top: 1px solid #33271f }
.figures small { color: var(--muted-foreground); font-size: 0.78rem; font-weight: normal }
.over dd { color: #ff7566 }

/* The heat button */

#heat {
  width: 100%;
  height: 4rem;
  border: 0;
  border-radius: 10px;
  background: linear-gradient(#c9531a, #93300e);
  box-shadow: 0 4px 0 #541a07, inset 0 1px 0 #f59a5a;
  color: #fff4e2;
  font: bold 1.35rem var(--font-heading);
  touch-action: none;
  transition: box-shadow 0.1s, translate 0.05s;
}

#heat.lit {
  background: linear-gradient(#ffd978, #ff8a2a);
  box-shadow: 0 1px 0 #541a07, 0 0 2.2rem #ff782499;
  color: #3a1403;
  translate: 0 3px;
}

/* The card and the help */

dialog { border: 1px solid #6b4527; background: #1d1410 }
dialog h2 { outline: none; font-size: 1.7rem }

/* The verdict and the buttons stay in view, and only what's between them scrolls. */
.results { width: 27rem }
.results[open] { display: flex; flex-direction: column }
.results h2 { margin-bottom: 0.5rem }
.results ul { margin: 0; padding: 0 }
.results p { margin: 0 0 0.5rem }
.results p:empty { display: none }
.results li { display: grid; grid-template-columns: auto 1fr; column-gap: 1rem; padding: 0.5rem 0 }
.results li svg { grid-row: span 2; align-self: center; width: 2.3rem; height: 2.3rem }
.results svg { color: var(--unearned); fill: currentColor }
.results .earned svg { color: var(--gold) }
.results .new-best { color: var(--gold); font-weight: 600 }
.results ul + p { margin-top: 0.5rem }
.results footer { margin-top: 1rem }

/* A glow along the bottom says that there's more, and is covered once the end is in view. */
.results .details {
  margin: 0 -0.5rem;
  padding: 0 0.5rem;
  overflow-y: auto;
  background:
    linear-gradient(#1d1410, #1d1410) bottom / 100% 0.75rem no-repeat local,
    linear-gradient(transparent, #6b4527) bottom / 100% 0.6rem no-repeat;
}

@media (prefers-reduced-motion: no-preference) {
  .results .earned svg { animation: award 0.45s cubic-bezier(0.3, 1.7, 0.6, 1) backwards }
  .results li:nth-child(2) svg { animation-delay: 0.18s }
  .results li:nth-child(3) svg { animation-delay: 0.36s }
}

@keyframes award {
  from { scale: 0; rotate: -90deg }
}

.help { width: 35rem }
.help ul { padding-inline-start: 1.1rem }
.help li { margin: 0.5rem 0 }

/* Layouts. Every window has exactly one of these four. A rem here is usually 16 pixels.

   Width            Portrait   Landscape
   under 30rem      upright    upright
   under 40rem      upright    small sideways
   up to 56rem      upright    sideways
   over 56rem       desk       sideways up to a height of 40rem, and desk above that */

/* In both sideways layouts, the picture is as tall as the header and a margin allow. The look makes
   the tabs taller for a finger, and the picture gives up that room. */
.play {
  --header-room: 3.4rem;
  --sideways-picture: calc((100dvh - var(--header-room)) * var(--picture-ratio));
}

@media (pointer: coarse) {
  .play { --header-room: 4.1rem }
}

/* Upright. There's one column, with the button just under the picture. The score comes next, which
   also keeps "Start over" away from a pulsing thumb. */
@media (width < 30rem) or ((orientation: portrait) and (width <= 56rem)) {
  main { padding-inline: 0.75rem }
  main > header { flex-wrap: wrap; column-gap: 0; padding: 0.8rem 0 }
  hgroup { flex: 1 }
  h1 { font-size: 1.6rem }
  hgroup p { display: block; font-size: 0.82rem }
  [role=tablist] { order: 1; width: 100% }
  [role=tab] { flex: 1; width: auto; min-width: 0; height: 2.75rem }

  .play { grid-template: none / minmax(0, 1fr) }
  .heat { order: -2 }
  .score, .controls { order: -1 }
  .scoreboard { display: contents }
  .scoreboard .score { border: 0 }
  .brief { display: grid }
  .brief h2 { margin: 0.5rem 0 0 }

  .stage {
    order: -3;
    justify-self: center;
    width: min(100% + 1.5rem, max(20rem, (100dvh - 13.5rem) * var(--picture-ratio)));
    border-radius: 0;
  }
}

/* Small sideways. Only the button stands beside the picture, and the rest is below. */
@media (orientation: landscape) and (30rem <= width < 40rem) {
  main { padding-inline: 0.75rem }
  main > header { column-gap: 0.3rem }
  hgroup { flex: none }
  h1 { font-size: 1.1rem }
  [role=tablist] { gap: 0.15rem }
  [role=tab] { flex-shrink: 1; min-width: 0 }

  .play {
    grid-template: none / minmax(0, var(--sideways-picture)) minmax(10rem, 1fr);
    column-gap: 0.75rem;
  }

  .play > section { grid-column: span 2 }
  .stage { order: -2 }
  .heat { order: -1; align-self: center }
}

/* Sideways. The picture stays put, while the column beside it scrolls. The button comes first. */
@media (orientation: landscape) and (width >= 40rem) and ((width <= 56rem) or (height <= 40rem)) {
  .play {
    grid-template: 1fr auto auto auto / minmax(0, var(--sideways-picture)) minmax(18rem, 1fr);
  }

  .stage { position: sticky; top: 0.5rem; order: -2; grid-row: span 4 }
  .heat { order: -1 }
}

/* Desk. The rest stands beside the picture, with the button last. */
@media (width > 56rem) and (height > 40rem) {
  .play { grid-template: 1fr auto auto auto / minmax(0, 1fr) var(--side) }
  .stage { grid-row: span 4 }

  /* The header has its full size if there's room, and a finger's taller controls need more. */
  @media (height > 44rem) or ((height > 42rem) and (not (pointer: coarse))) {
    main > header { padding: 0.8rem 0 }
    h1 { font-size: 1.9rem }
    hgroup p { display: block }
    [role=tab] { width: 3rem; height: 3rem }
  }
}

/* Short windows. These add to the layout, and change nothing that it sets. */

/* Everything beside the picture or under it closes up, so that the button still shows. */
@media (height <= 48rem) {
  .play { row-gap: 0.4rem }
  .brief p { margin-bottom: 0.4rem; font-size: 0.875rem }
  .controls svg { display: none }
  .scoreboard .figures { padding: 0.25rem 0 }
  #heat { height: 3.2rem }

  /* A finger's controls keep their size, so in the shortest desk layouts the chart and the score
     give up more room. */
  @media (pointer: coarse) and (width > 56rem) and (40rem < height <= 44rem) {
    #chart { max-width: calc((100dvh - 30rem) * var(--chart-ratio)) }
    .scoreboard .figures { padding: 0.1rem 0 }
  }
}

/* The card closes up, so that there's little or nothing to scroll. */
@media (height < 28rem) {
  .results { width: 36rem; max-height: calc(100% - 1rem); padding: 0.6rem 1rem }
  .results h2 { margin-bottom: 0.2rem; font-size: 1.4rem }
  .results .details :is(p, li) { margin: 0; padding: 0.15rem 0 }
  .results li { grid-template-columns: auto 3.6rem 1fr; align-items: center; gap: 0.6rem }
  .results li svg { grid-row: auto; width: 1.5rem; height: 1.5rem }
  .results footer { margin-top: 0.4rem }
}
