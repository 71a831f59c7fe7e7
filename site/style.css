@import "stet/look";

@palette { color: #e8b25c; gray: cool }

/* The panels scale with the window, so that they keep clear of the ferry and its sights. */
html { font-size: clamp(11px, min(1.15vw, 1.9vh), 22px); }
html, body { height: 100%; overflow: hidden; background: #03070d; }

:root {
  --font-size: 1rem;
  --font-sans: "Iowan Old Style", Palatino, "Palatino Linotype", Georgia, serif;
  --font-heading: var(--font-sans);
  --parchment: #efe4cd;
  --faded: #a7adb8;
  --brass: #e8b25c;
}

/* These match scene/colors.stet. */
.misses-dogs { --glow: #3ff0d8; }
.misses-bread { --glow: #ffbe4d; }
.misses-rain { --glow: #7aa2ff; }
.misses-gossip { --glow: #e383ff; }
.misses-gardens { --glow: #a6e84f; }
.misses-music { --glow: #ff7078; }

canvas { position: fixed; inset: 0; width: 100%; height: 100%; touch-action: none; cursor: crosshair; }

.panels {
  position: fixed;
  inset: 0;
  display: grid;
  grid-template:
    "ledger gap trim" auto
    "lookout gap box" auto
    ". gap box" 1fr
    "helm gap menu" auto / 17.5rem 1fr 17.5rem;
  align-items: start;
  gap: 0.3rem;
  padding: 0.3rem;
  color: var(--parchment);
  font-variant-numeric: lining-nums tabular-nums;
  line-height: 1.3;
  pointer-events: none;
}

.panel {
  padding: 0.35rem 0.6rem;
  border: 1px solid #e8b25c26;
  border-radius: 0.7rem;
  background: #050a12dd;
  pointer-events: auto;
}

.panel :is(h1, h2, p, dl, dd, ol, ul) { margin: 0; padding: 0; list-style: none; }
.panel h2 { margin-bottom: 0.4rem; color: var(--brass); font-size: 0.95rem; font-style: italic; font-weight: 400; }
.panel small { display: block; color: var(--faded); font-size: 0.82rem; }
.panel b { color: var(--glow); font-weight: 400; }
.panel li svg { flex: none; width: 1.6rem; height: 1.6rem; color: var(--glow); }

/* This is empty. The page measures it, to fit the sights in between the panels. */
.gap { grid-area: gap; align-self: stretch; }

.ledger { grid-area: ledger; }
.ledger h1 { font-size: 1.1rem; font-weight: 400; line-height: 1.15; }
.ledger dl { display: grid; grid-template-columns: repeat(4, 1fr); gap: 0.3rem; }
.ledger dt { color: var(--faded); font-size: 0.82rem; }
.ledger dd { font-size: 1rem; }

.lookout { grid-area: lookout; }
.lookout ol { display: grid; gap: 0.15rem; }
.lookout li { border-radius: 0.5rem; transition: 0.4s; }

/* Each row keeps its height when its plan goes, so that the others don't move under a finger. */
.lookout button {
  display: grid;
  grid-template:
    "icon name number" auto
    "icon rush rush" auto
    "icon plan plan" minmax(1.2rem, auto) / auto 1fr auto;
  align-items: center;
  gap: 0 0.5rem;
  width: 100%;
  height: 100%;
  padding: 0.1rem 0.4rem;
  border-radius: inherit;
  line-height: 1.2;
  opacity: 1;
}

.lookout button:enabled { background: #ffffff0d; cursor: pointer; }
.lookout button:enabled:hover { background: #ffffff1f; }
.lookout button:disabled { cursor: default; }
.lookout kbd { grid-area: number; padding: 0; border: 0; background: none; box-shadow: none; color: var(--faded); font: inherit; font-size: 0.82rem; }
.lookout svg { grid-area: icon; }
.lookout b { grid-area: name; }
.lookout small { grid-area: rush; }
.plan { grid-area: plan; display: flex; flex-wrap: wrap; justify-content: space-between; column-gap: 0.3rem; font-size: 0.9rem; }
.planned { color: var(--glow); font-style: italic; }
.planned.nothing { color: var(--faded); }
.forecast { color: var(--parchment); }
.looks-safe { color: #9be8b0; }
.looks-close { color: #ffdf80; }
.looks-wet { color: #ff9aa0; }
.lookout .is-coming, .lookout .is-alongside { box-shadow: inset 0 0 0 1px var(--glow); }
.lookout .is-alongside { background: color-mix(in srgb, var(--glow) 18%, transparent); }
.lookout .is-passed, .lookout .is-unreached { opacity: 0.35; }

.trim { grid-area: trim; text-align: center; }
.trim svg { display: none; width: 100%; margin-bottom: 0.4rem; }
.trim .hull { fill: #5a2c18; stroke: var(--brass); stroke-width: 1.2; stroke-linejoin: round; }
.trim .lantern { fill: #ffe6b0; }
.trim .water { fill: #0d4358c0; }
.trim.slopping { border-color: #ff7078; color: #ff9aa0; }

.helm { grid-area: helm; display: grid; align-self: end; gap: 0.6rem; border-color: #e8b25c66; }
.helm p { font-size: 1.05rem; }
.orders { display: grid; gap: 0.4rem; }
.orders button { height: auto; min-height: 2.3rem; font-size: 1rem; }

.box { grid-area: box; }
.box ul { display: grid; gap: 0.2rem; }
.box li { display: flex; gap: 0.2rem; }
.box button { display: flex; align-items: center; min-width: 0; border-radius: 0.5rem; cursor: pointer; }
.box .item { flex: 1; justify-content: start; gap: 0.5rem; padding: 0.3rem 0.4rem; font-size: 0.95rem; white-space: nowrap; }
.box .item[aria-pressed="true"] { background: color-mix(in srgb, var(--glow) 14%, transparent); box-shadow: inset 0 0 0 1px var(--glow); }
.box .next-wave { margin-left: auto; color: var(--parchment); font-size: 0.9rem; }

/* Nothing can be tossed while there's a wave to show, so the arrows make room for it. */
.box li:has(.next-wave) .toss { flex-basis: 0.8rem; }
.box li:has(.next-wave) .item { gap: 0.3rem; }

.box .toss { flex: 0 0 1.8rem; justify-content: center; background: color-mix(in srgb, var(--glow) 16%, transparent); }
.box .toss:hover { background: color-mix(in srgb, var(--glow) 35%, transparent); }
.box .toss:disabled { background: none; opacity: 0.2; cursor: default; }
.box .gone .item > :not(.next-wave) { opacity: 0.45; }
.box .hint { margin-top: 0.5rem; }

.menu { grid-area: menu; display: flex; align-items: center; gap: 0.7rem; justify-self: end; align-self: end; white-space: nowrap; }

.bubble {
  position: fixed;
  width: max-content;
  max-width: 13rem;
  padding: 0.25rem 0.7rem;
  border: 1px solid var(--glow);
  border-radius: 0.8rem;
  background: #050a12ee;
  color: var(--glow);
  font-style: italic;
  line-height: 1.25;
  text-align: center;
  text-wrap: balance;
  quotes: none;
  translate: calc(-1 * var(--tail)) calc(-100% - 0.9rem);
  transition: opacity 0.2s;
  pointer-events: none;
}

.bubble::after { content: ""; position: absolute; top: 100%; left: var(--tail); height: 0.9rem; border-left: 2px solid; }

/* In the smallest windows, a remark above the stern at the jetty could reach the first sight. */
@media (568px <= width <= 660px) and (height <= 620px), (height <= 360px) {
  main:has(.orders) .bubble { translate: calc(-1 * var(--tail)) 0.9rem; }
  main:has(.orders) .bubble::after { top: auto; bottom: 100%; }
}

@starting-style { .bubble { opacity: 0; } }

.help { width: 36rem; padding-bottom: 0; }
.help p { margin-block: 0.7rem; }

/* The first button takes the focus, which would otherwise scroll the help to its end. */
.help .row { position: sticky; bottom: 0; padding-block: 0.7rem 1.2rem; background: inherit; }

.no-gpu { position: fixed; inset: 40% 1rem auto; text-align: center; }

/* The layouts. A window gets just one of them, so their order doesn't matter.

   Tall  is for a window that's no wider than 5:4. The panels are strips above and below the ferry.
         But if it's 568 or more wide and 530 or less high, strips would leave no room for the
         sights, so it goes by its height as the wider windows do.
   Wide  is for a height over 620. The panels are at the sides, and show everything.
   Low   is for 461 to 620. It's what the rules above give, and each of the others starts from it.
   Flat  is for 460 or less, as on a phone on its side. */

/* Wide */
@media (aspect-ratio > 5 / 4) and (height > 620px) {
  .panels { gap: 0.7rem; padding: 0.9rem; }
  .panel { padding: 0.8rem 0.9rem; }
  .ledger h1 { margin-bottom: 0.6rem; font-size: 1.5rem; }
  .ledger dl { grid-template-columns: 1fr 1fr; }
  .ledger dd { font-size: 1.15rem; }
  .lookout button { padding-block: 0.2rem; }
  .trim svg { display: block; }
  .menu { padding: 0.3rem 0.7rem; }
}

/* Flat */
@media (height <= 460px) and ((aspect-ratio > 5 / 4) or (width >= 568px)) {
  .lookout button { grid-template: "icon rush number" auto "icon plan plan" minmax(1.2rem, auto) / auto 1fr auto; column-gap: 0.3rem; padding-inline: 0.2rem; }

  /* The lookout and the helm need a whole side to themselves. They share one cell, so that the helm
     stays at the foot of the window however much it has to say. */
  @media (height <= 400px) {
    .panels {
      grid-template:
        "lookout gap ledger" auto
        "lookout gap trim" auto
        "lookout gap box" minmax(0, 1fr)
        "lookout gap menu" auto / 17.5rem 1fr 17.5rem;
      line-height: 1.15;
    }

    .panel { padding-block: 0.25rem; }
    .panel h2 { margin-bottom: 0.2rem; }
    .helm { grid-area: lookout; gap: 0.25rem; }
    .helm p { font-size: 1rem; }
    .helm button { height: auto; min-height: 2.5rem; padding-block: 0; }
    .trim { display: flex; align-items: baseline; justify-content: space-between; }
    .box .item { padding-block: 0.15rem; }
  }

  @media (height <= 360px) {
    .box .hint { display: none; }
  }
}

/* Tall */
@media (aspect-ratio <= 5 / 4) and ((height > 530px) or (width < 568px)) {
  html { font-size: clamp(12px, min(1.5vh, 3.3vw), 20px); }

  .panels {
    grid-template:
      "ledger ledger" auto
      "lookout lookout" auto
      "trim menu" auto
      "gap gap" 1fr
      "helm helm" auto
      "box box" auto / 1fr auto;
  }

  .panel h2, .lookout small span, .box .hint { display: none; }
  .box li:has(.next-wave) .toss { display: none; }
  .box li:has(.next-wave) .item { padding-inline: 0.25rem; }
  .box .item[aria-pressed="false"] { background: #ffffff0d; }
  .trim { display: flex; flex-wrap: wrap; align-items: center; justify-content: space-between; align-self: stretch; column-gap: 0.5rem; }
  .orders, .box ul { grid-template-columns: 1fr 1fr; }
  .lookout ol { grid-auto-columns: minmax(0, 1fr); grid-auto-flow: column; }
  .lookout button { grid-template: "number icon ." auto "rush rush rush" auto "plan plan plan" minmax(2.4rem, auto) / 1fr auto 1fr; padding-inline: 0.1rem; text-align: center; }
  .plan { display: grid; justify-content: center; align-self: start; font-size: min(0.98rem, 3.2vw); }

  /* The strips have their own padding, except in a low window that's exactly 5:4. */
  @media (aspect-ratio < 5 / 4), (height > 620px) {
    .panel { padding-inline: 0.5rem; }
    .trim { padding-block: 0; }
    .lookout { padding: 0.2rem; }
    .lookout button { padding-block: 0.15rem; }
  }

  /* On a phone, a long forecast takes two lines. */
  @media (width <= 600px) {
    .lookout button { grid-template-rows: auto auto minmax(3.6rem, auto); }
  }

  /* The narrowest has only just room for the box's two columns. */
  @media (width <= 350px) {
    .box .toss { flex-basis: 1.5rem; }
    .box .item { gap: 0.2rem; padding-inline: 0.1rem; }
  }
}

/* In Flat and Tall, the sights' names make way for the plan, though a screen reader still has them. */
@media (height <= 460px), (aspect-ratio <= 5 / 4) and ((height > 530px) or (width < 568px)) {
  .lookout b { position: absolute; clip-path: inset(50%); }
}
