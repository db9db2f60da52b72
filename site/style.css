@import "stet/look";
@palette { color: #d9a441; gray: warm }

:root { --font-size: 14px; --font-heading: "Iowan Old Style", Palatino, Georgia, serif; }
html, body { height: 100%; overflow: hidden; background: #07090c; }

main { position: fixed; inset: 0; display: grid; grid-template: minmax(0, 1fr) auto / minmax(0, 1fr); }

.stage { position: relative; anchor-name: --stage; }
canvas { position: absolute; inset: 0; width: 100%; height: 100%; touch-action: none; cursor: crosshair; }
canvas:focus-visible { outline: 2px solid #d9a441; outline-offset: -2px; }
canvas.on-light { cursor: grab; }
.notice { position: absolute; inset: 45% 1rem auto; text-align: center; }

.title { position: absolute; top: 1rem; left: 1.25rem; pointer-events: none; text-shadow: 0 1px 6px black; transition: opacity 0.3s; }
.title.away { opacity: 0; }
.title h1 { margin: 0; font-size: 1.45rem; font-weight: 400; line-height: 1.15; color: #efd9a8; }
.title p { margin: 0.2rem 0 0; font-size: 0.85rem; color: #b9ad97; font-variant-numeric: tabular-nums; }
.title:has(.unkept) { border-radius: 0.3rem; background: #07090cb0; box-shadow: 0 0 0 0.5rem #07090cb0; }
.unkept { margin-top: 0.3rem; font-size: 0.85rem; color: #1b1304; background: #f0b45a; text-shadow: none; }

.news { position: absolute; top: 1rem; right: 1rem; display: grid; justify-items: end; pointer-events: none; }
.news p { margin: 0 0 0.3rem; padding: 0.25rem 0.7rem; border-radius: 1rem; color: #d8cdb6; background: #07090cb0; }
.news strong { color: #efd9a8; font-variant-numeric: tabular-nums; }

/* Toasts lie over the foot of the stage, clear of the zoom buttons. Room of their own would resize
   the canvas, which lifts the tool. A browser that can't anchor them has them at the top. */
.toasts { --toasts-inset: 0.5rem auto auto 0.5rem; --gap-left: 0.5rem; --gap-right: 10rem; --gap-below: 0.5rem; }
@supports (anchor-name: --stage) {
  .toasts {
    --toasts-inset: auto auto calc(anchor(--stage bottom) + var(--gap-below)) var(--gap-left);
    max-width: min(20rem, 100vw - var(--gap-left) - var(--gap-right));
    max-height: calc(anchor-size(--stage height) - var(--gap-below));
    overflow-y: auto;
  }
}

.toast { padding-block: 0.35rem; font-size: 0.8rem; line-height: 1.3; }

/* A warning stays until it's dismissed, so it can wait while there's a dialog that it might cover.
   The toasts move into a dialog for as long as it's open. */
:modal .toast[data-kind="warning"] { display: none; }

.bar { padding: 0.55rem 0.75rem 0.45rem; background: #07090c; border-top: 1px solid #2a2417; }
.groups { display: flex; flex-wrap: wrap; justify-content: center; gap: 0.4rem 2rem; }
.group { display: flex; align-items: center; gap: 0.5rem; }
.bar [aria-pressed="true"] { color: #1b1304; background: #d9a441; }
.size { width: 5.5rem; }
.hours { width: 11rem; }
.choices { margin-bottom: 0.45rem; padding-bottom: 0.45rem; border-bottom: 1px solid #2a2417; }
.choices .group { max-width: 100%; }
.choices select { width: auto; min-width: 0; padding-inline: 0.5rem 1.8rem; }
.mix { font-weight: inherit; white-space: nowrap; }
.mix input { width: 7rem; }
.share { width: 2.3rem; font-variant-numeric: tabular-nums; }

/* "Painted" is no one color, so its swatch has the peacock's. */
.swatch { position: relative; display: flex; }
.swatch input { width: 2rem; }
.swatch.painted::after { content: ""; position: absolute; inset: 3px; border-radius: 3px; pointer-events: none; background: conic-gradient(#2059f9, #19d7ed, #20c56c, #ffc53f, #ea8135, #a245e7, #2059f9); }
.bar time { width: 2.6rem; font-variant-numeric: tabular-nums; }

/* The hint has a fixed height, so that the canvas doesn't jump when it changes. */
.hint { height: 1.4em; margin: 0.35rem 0 0; line-height: 1.4; font-size: 0.85rem; text-align: center; color: #a99f8c; }

.hint em { color: #efd9a8; }

.patterns { display: grid; gap: 0.5rem; margin-block: 1rem; }
.patterns button { display: grid; justify-content: start; gap: 0; height: auto; padding: 0.6rem 0.8rem; text-align: start; white-space: normal; }
.patterns small { color: #a99f8c; font-weight: 400; }

.help { width: min(38rem, 100vw - 2rem); }
.help h2 { outline: none; }
.help p, .help dl { margin-block: 0.7rem; color: inherit; }

@media (max-width: 800px) {
  .groups { column-gap: 0.5rem; }
  .group { gap: 0.3rem; }
  .size { width: 3.5rem; }
  .hours { width: 6rem; }
  .mix input { width: 5.5rem; }
  .tools .segmented button { padding-inline: 0.35rem; }
  .hint { height: 2.8em; }
}

@media (max-width: 480px) {
  /* The tool's size and the mask wrap by themselves, if they don't fit beside the tools. */
  .tools { display: contents; }
  .tools .segmented svg { display: none; }
  .tools .segmented button { padding-inline: 0.5rem; }
  .bar { padding-inline: 0.35rem; }
  .choices button { padding-inline: 0.45rem; font-size: 0.875rem; }
  .groups { align-items: center; column-gap: 0.3rem; }
  .toasts { --gap-right: 0.5rem; --gap-below: 3.75rem; }
  .filled span { display: block; text-align: end; }
  .hint { height: 4.2em; }
}

/* On a phone that's held sideways, a second row of choices would leave no room for the glass. */
@media (min-width: 481px) and (max-height: 440px) {
  .choices { flex-wrap: nowrap; justify-content: safe center; column-gap: 0.5rem; overflow-x: auto; }
  .choices > * { flex: none; }
  .toasts { --gap-left: 8.25rem; }
}
