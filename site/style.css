@import "stet/look";
@palette { color: #e0b252; gray: warm }

:root { --font-heading: "Iowan Old Style", "Palatino Linotype", Palatino, Georgia, serif; }
html, body { height: 100%; margin: 0; overflow: hidden; }
main { position: fixed; inset: 0; display: flex; flex-direction: column; background: #1c1612; color: #f4ead0; }

.stage { position: relative; flex: 1; min-height: 0; }
canvas { position: absolute; inset: 0; width: 100%; height: 100%; touch-action: none; }
canvas:focus-visible { outline-offset: -5px; }

/* This marks the place that Enter taps. */
.aim {
  display: none; position: absolute; inset: 0; width: 1.4rem; height: 1.4rem; margin: auto; pointer-events: none;
  border: 2px solid #fff; border-radius: 50%; box-shadow: 0 0 0 2px #1c1612, inset 0 0 0 2px #1c1612;
}
canvas:focus-visible + .aim { display: block; }

.remark {
  position: absolute; inset: auto 0.75rem 0.6rem; width: fit-content; margin: 0 auto;
  padding: 0.3rem 1rem; border-radius: 1rem; background: #1c1612e0; pointer-events: none;
  font: italic 1rem/1.35 var(--font-heading); text-align: center;
}

.remark.notice { background: #f4ead0; color: #1c1612; }
.bringing-back { position: absolute; inset: 0; width: min(20rem, 60%); margin: auto; }

main > footer {
  position: relative; display: flex; flex-wrap: wrap; align-items: center; gap: 0.5rem 0.75rem;
  padding: 0.5rem 1rem; border-top: 2px solid #a9843a;
}
main > footer hgroup { flex: 1 1 20rem; display: block; }
main > footer h1 { margin: 0; font: 600 1.25rem/1.2 var(--font-heading); }
.tally { margin: 0; color: #e0b252; font-size: 0.72rem; letter-spacing: 0.08em; font-variant-numeric: tabular-nums; }
.trimmings { margin: 0; color: #c9bca0; font: italic 0.85rem/1.3 var(--font-heading); }

/* A wide window's footer has just one row, so there these lie over the diner, above the zoom buttons. */
.keepsakes { position: absolute; right: 0.5rem; bottom: calc(100% + 3.4rem); display: flex; align-items: center; gap: 0.3rem; }
.keepsakes button { white-space: nowrap; }
.keepsakes input { width: 16rem; min-width: 0; }
.replay { display: flex; align-items: center; align-self: stretch; gap: 0.4rem; margin: 0; padding-inline: 0.75rem; border-radius: 0.5rem; background: #1c1612; color: #e0b252; font: italic 600 1rem var(--font-heading); }

.view-controls { position: absolute; inset: auto 0 0; display: grid; grid-template-columns: 100%; justify-items: start; gap: 0.4rem; padding: 0.5rem; pointer-events: none; }
.view-controls > * { pointer-events: auto; }

/* Rewind shrinks to leave room for the zoom buttons beside it. */
.rewind { display: flex; align-items: center; gap: 0.5rem; max-width: calc(100% - 6.75rem); padding: 0.4rem 0.75rem; border-radius: 0.5rem; background: #1c1612; }
.rewind input { min-width: 0; }

.rider {
  position: absolute; top: 0.75rem; left: 0.75rem; width: 17rem; padding: 0.75rem 0.9rem;
  border: 1px solid #a9843a; border-radius: 0.6rem; background: #1c1612ee; font-size: 0.85rem;
  max-height: calc(100% - 10rem); overflow-y: auto;
}
.rider h2 { margin: 0 0 0.3rem; font: 600 1.15rem/1.25 var(--font-heading); }
.rider p { margin: 0 0 0.4rem; line-height: 1.35; }
.rider .hand { margin: 0; color: #e0b252; font-size: 0.7rem; letter-spacing: 0.1em; text-transform: uppercase; }
.rider .doing { min-height: 2.7em; color: #e0b252; font-family: var(--font-heading); font-style: italic; }
.rider .choices { display: grid; grid-template-columns: 1fr 1fr; gap: 0.3rem; }
/* If the card has to scroll, what the rider is doing stays in sight with the buttons. */
.rider .pinned { position: sticky; bottom: 0; background: #1c1612; box-shadow: 0 0.5rem #1c1612; }
.rider .close { position: absolute; top: 0.4rem; right: 0.4rem; }
button[aria-pressed=true] { background: #f4ead0; color: #1c1612; }

/* The scrapbook has a leather cover, and two pages that face each other if there's room. */
dialog.album {
  display: grid; grid-template: auto minmax(0, 1fr) / minmax(0, 1fr); gap: 0; box-sizing: border-box;
  width: min(62rem, 100vw - 1rem); max-width: none; height: min(34rem, 100dvh - 1rem); max-height: none; margin: auto; padding: 0.25rem 0.9rem 1rem; overflow: hidden;
  border: 0; border-radius: 0.9rem; outline: 1px dashed #e0b25266; outline-offset: -5px;
  background: linear-gradient(#5d2420, #431815); color: #f4ead0; box-shadow: 0 1rem 3rem #000c;
}
.album > * { margin: 0; }
.album header { grid-area: 1 / 1; display: flex; align-items: center; justify-content: space-between; padding: 0.25rem 0.4rem 0.35rem 0; }
.album h2 { flex: none; margin: 0 0 0 0.3rem; color: #e0b252; font: italic 600 1.35rem var(--font-heading); }
.album :is(header, .turning) button { color: #f4ead0; }
.album .turning { grid-area: 1 / 1; place-self: center end; display: flex; margin-right: 3.4rem; }
.album .turning [aria-disabled=true] { opacity: 0.35; }

.leaves {
  --paper: #f1e5c6; --fold: #b9a577;
  grid-area: 2 / 1; display: grid; grid-auto-flow: column; grid-auto-columns: 50%; grid-template-rows: 100%; padding: 0; list-style: none; outline: 0;
  overflow: auto hidden; overscroll-behavior: contain; scroll-snap-type: x mandatory; scrollbar-width: none;
  border-radius: 0.25rem; color: #3b2a1a; font-family: var(--font-heading);
  background: linear-gradient(90deg, var(--paper) 44%, var(--fold) 50%, var(--paper) 56%);
  box-shadow: 0 2px #cdbd94, 0 4px #efe3c4, 0 6px #bfae84, 0 8px 6px #0008;
}
@media (prefers-reduced-motion: no-preference) { .leaves { scroll-behavior: smooth; } }
.leaves.blank p { place-self: center; max-width: 20rem; margin: 0; padding: 1.25rem; font-size: 1.1rem; font-style: italic; text-align: center; }
.leaves li {
  --tilt: -1.5deg;
  display: grid; grid-template: minmax(0, 1fr) auto / 1fr auto; align-items: center; margin: 0; padding: 0.9rem 1.1rem 0.3rem; scroll-snap-align: start;
  background: linear-gradient(90deg, var(--paper) 88%, var(--fold));
}
.leaves li:nth-child(even) { --tilt: 1.2deg; background: linear-gradient(270deg, var(--paper) 88%, var(--fold)); }
.leaves .keepsake { grid-column: 1 / -1; display: flex; flex-direction: column; align-items: center; justify-content: center; height: 100%; margin: 0; padding: 0; color: inherit; background: none; font: inherit; text-align: center; white-space: normal; }
.leaves button:focus-visible { outline: 2px solid #5d2420; }
.leaves .mount { container-type: size; display: grid; place-items: center; flex: 0 1 min(18rem, 56vw); width: 100%; min-height: 0; }
.leaves .mount > * {
  display: grid; place-items: center; box-sizing: border-box; width: min(94cqw, 146cqh); aspect-ratio: 8 / 5; rotate: var(--tilt); transition: rotate 0.2s;
  border: clamp(4px, 2cqw, 9px) ridge #d9ab4c; border-radius: 0; background: #e2d3ab; box-shadow: 0 2px 6px #0007; font-style: italic;
}
.leaves .keepsake:is(:hover, :focus-visible) .mount > * { rotate: 0deg; }
.leaves .dish { margin-top: 0.3rem; font-size: clamp(0.9rem, 4vmin, 1.3rem); font-style: italic; font-weight: 600; line-height: 1.15; }
.leaves :is(.seed, .folio) { color: #6b5434; font-size: 0.85rem; }
.leaves .remove { color: #8c1f24; }

@media (max-width: 800px) and (orientation: portrait) {
  .leaves { grid-auto-columns: 100%; }
  .leaves, .leaves li:nth-child(n) { background: linear-gradient(270deg, var(--paper) 88%, var(--fold)); }
}

@media (max-width: 1200px) {
  .view-controls { bottom: 3.3rem; }
  .keepsakes { position: static; order: 1; }
  main > footer .keepsakes button { padding-inline: 0.5rem; font-size: 0.875rem; }
  .remark { font-size: 0.85rem; }
}

@media (max-width: 630px) { main > footer hgroup { flex-basis: 100%; } }
@media (width < 375px) { .scrapbook span { display: none; } }
@media (375px <= width <= 800px) { .scrapbook svg { display: none; } }

@media (max-width: 640px), (max-height: 500px) {
  /* A phone would otherwise lose more rows of the village to the footer's buttons. */
  main > footer { column-gap: 0.4rem; padding-inline: 0.5rem; }
  main > footer button { padding-inline: 0.6rem; font-size: 0.875rem; }
  main > footer .keepsakes :is(button, input) { min-height: 0; height: 2.2rem; padding-block: 0; padding-inline: 0.5rem; }
  main > footer .keepsakes button { font-size: 0.8rem; }
  .keepsakes input { width: 11rem; flex: 1; }
  .replay { padding-inline: 0 0.4rem; }

  /* Everything makes room for the middle, where the card's rider is when the viewer rides along. */
  .stage:has(.rider) .remark { bottom: 0.25rem; padding: 0.2rem 0.6rem; font-size: 0.78rem; line-height: 1.2; }
  .stage:has(.rider) .view-controls { bottom: 2.1rem; }
  .rider { padding: 0.35rem 0.5rem; font-size: 0.78rem; }
  .rider :is(.hand, h2) { display: inline-block; margin: 0 0.4rem 0.1rem 0; }
  .rider h2 { margin-right: 1.2rem; font-size: 1rem; }
  .rider :is(.story, .doing) { min-height: 0; margin-bottom: 0.2rem; line-height: 1.2; }
  .rider .choices { grid-template-columns: repeat(4, auto); }
  .rider .choices button { padding-inline: 0.3rem; font-size: 0.78rem; }
  .rider .close { top: 0; right: 0; }
}

@media (max-width: 640px) and (orientation: portrait) {
  .rider { inset: 0.4rem 0.4rem auto; width: auto; max-height: calc(50% - 1.5rem); }

  /* There's no room for another row, so the trimmings give up theirs. */
  main > footer:has(.keepsakes) .trimmings { display: none; }
  .keepsakes { order: 0; flex: 0 0 100%; margin-top: -0.5rem; }
}

@media (orientation: landscape) and ((max-width: 640px) or (max-height: 500px)) {
  .stage:has(.rider) { --card-width: min(17rem, 45%); }
  .rider { top: 0.4rem; left: 0.4rem; width: var(--card-width); max-height: calc(100% - 0.8rem); }
  .rider .choices button { height: auto; padding: 0.1rem 0.2rem; line-height: 1.05; white-space: normal; }
  .stage:has(.rider) :is(.view-controls, .remark) { left: calc(var(--card-width) + 0.6rem); }
  .stage:has(.rider) .view-controls { top: 0; bottom: auto; }
  .stage:has(.rider) .zoomable-buttons { top: 0.5rem; bottom: auto; }
}
