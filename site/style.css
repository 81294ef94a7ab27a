@import "stet/look";
@palette { color: #e0b252; gray: warm }

:root { --font-heading: "Iowan Old Style", "Palatino Linotype", Palatino, Georgia, serif; }
html, body { height: 100%; margin: 0; overflow: hidden; }
main { position: fixed; inset: 0; display: flex; flex-direction: column; background: #1c1612; color: #f4ead0; }

.stage { position: relative; flex: 1; min-height: 0; }
canvas { position: absolute; inset: 0; width: 100%; height: 100%; touch-action: none; }
canvas:focus-visible { outline-offset: -5px; }

/* This marks the place that Enter taps. */
.aim {
  display: none; position: absolute; inset: 0; width: 1.4rem; height: 1.4rem; margin: auto; pointer-events: none;
  border: 2px solid #fff; border-radius: 50%; box-shadow: 0 0 0 2px #1c1612, inset 0 0 0 2px #1c1612;
}
canvas:focus-visible + .aim { display: block; }

.remark {
  position: absolute; inset: auto 0.75rem 0.6rem; width: fit-content; margin: 0 auto;
  padding: 0.3rem 1rem; border-radius: 1rem; background: #1c1612e0; pointer-events: none;
  font: italic 1rem/1.35 var(--font-heading); text-align: center;
}

.remark.notice { background: #f4ead0; color: #1c1612; }
.bringing-back { position: absolute; inset: 0; width: min(20rem, 60%); margin: auto; }

main > footer {
  position: relative; display: flex; flex-wrap: wrap; align-items: center; gap: 0.5rem 0.75rem;
  padding: 0.5rem 1rem; border-top: 2px solid #a9843a;
}
main > footer hgroup { flex: 1 1 20rem; display: block; }
main > footer h1 { margin: 0; font: 600 1.25rem/1.2 var(--font-heading); }
.tally { margin: 0; color: #e0b252; font-size: 0.72rem; letter-spacing: 0.08em; font-variant-numeric: tabular-nums; }
.trimmings { margin: 0; color: #c9bca0; font: italic 0.85rem/1.3 var(--font-heading); }

/* A wide window's footer has just one row, so there these lie over the diner, above the zoom buttons. */
.keepsakes { position: absolute; right: 0.5rem; bottom: calc(100% + 3.4rem); display: flex; align-items: center; gap: 0.3rem; }
.keepsakes button { white-space: nowrap; }
.keepsakes input { width: 16rem; min-width: 0; }
.replay { display: flex; align-items: center; align-self: stretch; gap: 0.4rem; margin: 0; padding-inline: 0.75rem; border-radius: 0.5rem; background: #1c1612; color: #e0b252; font: italic 600 1rem var(--font-heading); }

.view-controls { position: absolute; inset: auto 0 0; display: grid; grid-template-columns: 100%; justify-items: start; gap: 0.4rem; padding: 0.5rem; pointer-events: none; }
.view-controls > * { pointer-events: auto; }

/* Rewind shrinks to leave room for the zoom buttons beside it. */
.rewind { display: flex; align-items: center; gap: 0.5rem; max-width: calc(100% - 6.75rem); padding: 0.4rem 0.75rem; border-radius: 0.5rem; background: #1c1612; }
.rewind input { min-width: 0; }

/* Every toast is about a cone, so it's stale once there's a rider, and might hide them. */
.toasts { --toasts-inset: 0.75rem 0.75rem auto auto; }
main:has(.rider) .toasts { display: none; }

.rider {
  position: absolute; top: 0.75rem; left: 0.75rem; width: 17rem; padding: 0.75rem 0.9rem;
  border: 1px solid #a9843a; border-radius: 0.6rem; background: #1c1612ee; font-size: 0.85rem;
  max-height: calc(100% - 10rem); overflow-y: auto;
}
.rider h2 { margin: 0 0 0.3rem; font: 600 1.15rem/1.25 var(--font-heading); }
.rider p { margin: 0 0 0.4rem; line-height: 1.35; }
.rider .hand { margin: 0; color: #e0b252; font-size: 0.7rem; letter-spacing: 0.1em; text-transform: uppercase; }
.rider .doing { min-height: 2.7em; color: #e0b252; font-family: var(--font-heading); font-style: italic; }
.rider .choices { display: grid; grid-template-columns: 1fr 1fr; gap: 0.3rem; position: sticky; bottom: 0; background: #1c1612; box-shadow: 0 0.5rem #1c1612; }
.rider .close { position: absolute; top: 0.4rem; right: 0.4rem; }
button[aria-pressed=true] { background: #f4ead0; color: #1c1612; }

@media (max-width: 1200px) {
  .view-controls { bottom: 3.3rem; }
  .keepsakes { position: static; order: 1; }
  main > footer .keepsakes button { padding-inline: 0.5rem; font-size: 0.875rem; }
  .remark { font-size: 0.85rem; }
}

/* The narrowest phone would otherwise lose two more rows of the village to the footer's buttons. */
@media (max-width: 340px), (max-height: 500px) {
  main > footer { column-gap: 0.4rem; padding-inline: 0.5rem; }
  main > footer button { padding-inline: 0.6rem; font-size: 0.875rem; }
}

/* On a phone, everything makes room for the middle, where the card's rider is when the viewer rides along. */
@media (max-width: 640px), (max-height: 500px) {
  .stage:has(.rider) .remark { bottom: 0.25rem; padding: 0.2rem 0.6rem; font-size: 0.78rem; line-height: 1.2; }
  .stage:has(.rider) .view-controls { bottom: 2.1rem; }
  main > footer .keepsakes :is(button, input) { min-height: 0; height: 2.2rem; padding-block: 0; padding-inline: 0.5rem; }
  main > footer .keepsakes button { font-size: 0.8rem; }
  .keepsakes input { width: 11rem; flex: 1; }
  .replay { padding-inline: 0 0.4rem; }
}

@media (max-width: 640px) and (orientation: portrait) {
  .rider { inset: 0.4rem 0.4rem auto; width: auto; max-height: calc(50% - 1.5rem); padding: 0.5rem; font-size: 0.78rem; }
  .rider .doing { min-height: 0; }
  .rider .choices { grid-template-columns: repeat(4, auto); }
  .rider .choices button { padding-inline: 0.3rem; font-size: 0.78rem; }

  /* There's no room for another row, so the trimmings give up theirs. */
  main > footer:has(.keepsakes) .trimmings { display: none; }
  .keepsakes { order: 0; flex: 0 0 100%; margin-top: -0.5rem; }
}

@media (orientation: landscape) and ((max-width: 640px) or (max-height: 500px)) {
  .stage:has(.rider) { --card-width: min(17rem, 40%); }
  .rider { top: 0.4rem; left: 0.4rem; width: var(--card-width); max-height: calc(100% - 0.8rem); padding: 0.5rem; font-size: 0.78rem; }
  .rider .doing { min-height: 0; }
  .stage:has(.rider) :is(.view-controls, .remark) { left: calc(var(--card-width) + 0.6rem); }
  .stage:has(.rider) .view-controls { top: 0; bottom: auto; }
  .stage:has(.rider) .zoomable-buttons { top: 0.5rem; bottom: auto; }
}
