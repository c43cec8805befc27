@import "stet/look";

@palette { color: #e0b35a }

:root {
  --night: #0b1f24;
  --brass: #e0b35a;
  --paper: #f8efdb;
  --ink: #2a211c;
  --faded-ink: #6b5b4b;
  --serif: Georgia, "Liberation Serif", serif;
  --typed: "Courier New", "Liberation Mono", monospace;
  --font-sans: var(--serif);
  --font-heading: var(--serif);
}

body { background: var(--night) }

main {
  display: grid;
  grid-template: "header header" auto "stage side" minmax(0, 1fr) / minmax(0, 1fr) clamp(20rem, 29vw, 27rem);
  height: 100dvh;
  background: var(--night);
  color: var(--paper);
  outline: none;
}

main > header {
  grid-area: header;
  display: flex;
  align-items: center;
  gap: 1.25rem;
  padding: 0.5rem 1.25rem;
  border-bottom: 3px double #e0b35a88;
}

h1 {
  margin: 0 auto 0 0;
  color: var(--brass);
  font: italic 700 1.6rem/1.2 var(--serif);
}

.progress, .money { display: flex; align-items: center; gap: 0.9rem; margin: 0; font-size: 1.15rem; white-space: nowrap }
:is(.progress, .money) b { color: var(--brass) }
.money { padding-left: 1.25rem; border-left: 1px solid #e0b35a88 }
.stools { display: flex; gap: 0.3rem }

/* Each guest is a little cocktail glass. */
.stools span {
  width: 1.05rem;
  height: 1.25rem;
  background: #3d5a5e;
  clip-path: polygon(0 0, 100% 0, 56% 52%, 56% 90%, 80% 90%, 80% 100%, 20% 100%, 20% 90%, 44% 90%, 44% 52%);
}

.stools .seated { background: var(--paper) }
.stools .served { background: #96d640 }
.stools .missed { background: #f04e62; rotate: 180deg }

.stage { grid-area: stage; position: relative }
.stage canvas { position: absolute; width: 100%; height: 100%; touch-action: manipulation; user-select: none; -webkit-tap-highlight-color: transparent }
.over-key { cursor: pointer }

/* --unit is the rack's, and --size is how many of those a tag's button takes up. */
.top-ups { grid-area: stage; position: relative; pointer-events: none }

.top-ups button {
  position: absolute;
  display: grid;
  grid-template: 1fr 1fr / 100%;
  place-items: end center;
  gap: 0;
  width: calc(var(--size) * var(--unit));
  height: calc(var(--size) * var(--unit));
  min-height: 0;
  padding: 0;
  translate: -50% -50%;
  background: none;
  pointer-events: auto;
  touch-action: manipulation;
}

.top-ups button span {
  padding: 0.15em 0.3em;
  border: 1px solid var(--brass);
  border-radius: 0.3em;
  background: var(--brass);
  box-shadow: 0 1px 3px #0009;
  color: var(--ink);
  font: 700 max(10px, 19 * var(--unit)) / 1.1 sans-serif;
  white-space: nowrap;
}

.top-ups button.denied span { border-color: #94702c; background: #17181d; color: #b9a57c }

aside {
  --edge: 1rem;
  grid-area: side;
  display: flex;
  flex-direction: column;
  gap: 0.85rem;
  padding: var(--edge) 1.25rem;
  overflow-y: auto;
}

aside :is(h2, p, ul, dl, dd) { margin: 0 }
aside ul { padding: 0; list-style: none }
aside li { margin: 0 }

/* The guest's words. */
.speech {
  padding: 0.8rem 1rem;
  border-radius: 1rem;
  background: #1d4a50;
}

.speech h2 { color: #f3d28d; font-size: 0.95rem; font-variant: small-caps; letter-spacing: 0.06em }
.speech p { font: italic 1.25rem/1.3 var(--serif) }
.speech p::before { content: "“" }
.speech p::after { content: "”" }

/* Tickets and bills. */
.paper {
  display: grid;
  gap: 0.6rem;
  padding: 0.9rem 1rem 1.3rem;
  background: var(--paper);
  color: var(--ink);
  font: 700 0.95rem/1.3 var(--typed);
  mask: conic-gradient(from -45deg at bottom, #0000, #000 1deg 89deg, #0000 90deg) 50% / 14px 100% repeat-x;
}

.paper dl { display: flex; flex-direction: column; gap: 0.3rem }
.paper dl div { display: flex; align-items: center; justify-content: space-between }
.paper :is(dt, dd) { color: inherit; font: inherit }
.paper dl div:last-child { margin-top: auto; padding-top: 0.4rem; border-top: 1px dashed #2a211c66; font-size: 1.2rem }

.parts { display: grid; gap: 0.35rem }
.parts li { display: flex; align-items: center; gap: 0.5rem; font-size: 1.05rem }
.parts b { flex: none; width: 2.6rem; border-radius: 0.3rem; line-height: 1.6rem; text-align: center }
.parts :is(b, kbd) { border: 1px solid #2a211c77; background: var(--drink); color: var(--ink) }
.keys { display: flex; gap: 2px; margin-left: auto }

.keys kbd {
  display: grid;
  place-items: center;
  width: 1.6rem;
  height: 1.6rem;
  padding: 0;
  border-radius: 50%;
  font: inherit;
}

.ticket .checks {
  display: grid;
  grid-template-columns: repeat(auto-fill, minmax(9.2rem, 1fr));
  gap: 0.2rem 0;
  padding: 0.55rem 0;
  border-block: 1px dashed #2a211c66;
  color: var(--faded-ink);
  font: 0.95rem var(--serif);
}

.checks li { display: flex; align-items: center; gap: 0.4rem; white-space: nowrap }
.checks span { width: 1rem; height: 1rem; border: 1.5px solid; border-radius: 3px; font: 700 0.8rem/1.05 sans-serif; text-align: center }
.ticked { color: #1c6b33 }
.ticked span { background: currentColor }
.ticked span::before { content: "✓"; color: white }
.advice { font: italic 1rem/1.25 var(--serif) }
.hinted { font-size: 1.4rem; letter-spacing: 0.4em; text-align: center }

.controls { display: flex; gap: 0.4rem }
.controls > button { flex: auto; min-height: 2.6rem; padding-inline: 0.5rem; font-size: 1rem; white-space: nowrap }
.controls > button:not(.primary), .shop button:not(.primary) { background: #1d4a50 }
button.primary { background: var(--brass); color: var(--ink); font-weight: 700 }

/* The closing bill is long, so its buttons stick to whichever edge they'd otherwise be beyond. */
.closed .controls {
  position: sticky;
  inset-block: calc(-1 * var(--edge));
  z-index: 2;
  margin-block: -0.5rem;
  padding-block: 0.5rem;
  background: var(--night);
}

.menu {
  flex: 1 0 7rem;
  padding: 0.6rem 0.9rem;
  border: 6px solid #6b3a22;
  border-radius: 4px;
  background: #18221f;
  overflow-y: auto;
}

.menu h2 { display: flex; align-items: baseline; justify-content: space-between; margin-bottom: 0.5rem; color: var(--brass); font: italic 700 1.3rem var(--serif) }
.menu :is(small, p) { color: #b9c4bb; font: italic 1rem var(--serif) }
.menu ul { display: grid; grid-template-columns: repeat(auto-fill, minmax(5.9rem, 1fr)); gap: 0.5rem 0; font: 700 0.9rem var(--typed) }
.drink { display: flex; align-items: center; gap: 0.35rem }

.tumbler {
  display: flex;
  flex: none;
  flex-direction: column-reverse;
  width: 1rem;
  height: 1.55rem;
  padding-top: 3px;
  border: 1px solid;
  border-top: 0;
  border-radius: 0 0 5px 5px;
  overflow: hidden;
}

/* A remark that's too tall for the room above the tags grows upward, so it can never hide one. */
.above-tags {
  grid-area: stage;
  z-index: 1;
  display: flex;
  flex-direction: column;
  align-items: center;
  justify-content: flex-end;
  height: var(--room);
  padding: 0.6rem 0.6rem 0.25rem;
  pointer-events: none;
}

.remark {
  margin: 0 0 auto;
  padding: 0.5rem 1.1rem;
  border-radius: 1.2rem;
  background: #8f2233;
  box-shadow: 0 4px 16px #0008;
  font-size: 1.1rem;
  line-height: 1.25;
  text-align: center;
  pointer-events: auto;
}

.remark:empty { padding: 0 }

.tools { display: flex; align-items: center }
.tools button { font-size: 1rem }
.tools svg { width: 1.3rem; height: 1.3rem }

.help, .shop, .ending { border: 3px double var(--brass); background: #10313a; color: var(--paper); font-size: 1.05rem }
:is(.help, .shop, .ending) > h2 { outline: none; color: var(--brass); font: italic 700 1.6rem var(--serif) }
.help { width: 44rem }
.help dl { display: grid; grid-template-columns: auto 1fr; align-items: center; gap: 0.8rem 1rem; margin-block: 1rem }
.help dt { color: inherit; font: 700 1rem var(--typed) }
.help p { margin-block: 0.8rem; color: inherit }
.help kbd { border: 1px solid var(--brass); color: inherit; font: 700 0.9rem var(--typed) }
.help .tumbler { width: 1.7rem; height: 2.8rem }

.shop h2 { display: flex; align-items: baseline; justify-content: space-between }
.shop h2 small { color: var(--paper); font: 1.15rem var(--serif) }
.shop ul { margin-block: 0.6rem 0.9rem }
.shop button { min-height: 2.75rem; font-size: 1rem; white-space: nowrap }

.shop li {
  display: grid;
  grid-template: "icon title buy" "icon purpose purpose" "icon lack lack" / auto minmax(0, 1fr) auto;
  align-items: center;
  gap: 0.1rem 0.7rem;
  padding-block: 0.5rem;
  border-bottom: 1px solid #e0b35a44;
}

.shop li > svg { grid-area: icon; align-self: start; width: 1.8rem; height: 2.75rem; color: var(--brass) }
.shop h3 { grid-area: title; margin: 0; color: inherit; font: 700 1.2rem var(--serif) }
.shop li p { grid-area: purpose; color: inherit; font-size: 1rem; line-height: 1.3 }
.shop li :is(button, b) { grid-area: buy }
.shop li b { color: #96d640; line-height: 2.75rem }
.shop li .lack { grid-area: lack; color: #f3d28d; font-style: italic }
.shop li .refused:not(:empty) { color: #ff9aa8 }

.ending { width: 38rem; text-align: center }
.ending canvas { display: block; width: min(100%, 70dvh); margin: 0.6rem auto; border-radius: 0.5rem }
.ending .speech { min-height: 0; margin: 0; text-align: left }
.ending .speech p { font-size: 1.05rem }
.ending > p { margin-block: 0.7rem; color: inherit }
.ending button { min-height: 2.75rem; font-size: 1rem }
.ending ul { display: grid; grid-template-columns: repeat(auto-fill, minmax(5.9rem, 1fr)); gap: 0.5rem 0; margin-top: 1rem; font: 700 0.9rem var(--typed) }

/* A small window's header has to be tighter, to stay on one row. */
@media (max-width: 64rem) {
  main > header { gap: 0.6rem; padding-inline: 0.6rem }
  h1 { font-size: min(1.6rem, 2.4vw); white-space: nowrap }
  .progress, .money { gap: 0.4rem; font-size: min(1.15rem, 2.2vw) }
  .progress, .stools { min-width: 0 }
  .stools { gap: 2px }
  .money { padding-left: 0.6rem }
}

/* A phone that's held sideways has little height to spare. */
@media (max-height: 32rem) {
  :root { font-size: 80% }
  main > header { padding-block: 0 }
  aside { --edge: 0.5rem; gap: 0.5rem; padding-inline: 0.5rem }
  .speech p { font-size: 1.1rem }
  .ticket .checks { grid-template-columns: auto auto }
}

/* On a phone, the order goes above the typewriter and the rest goes below. */
@media (max-width: 60rem) and (orientation: portrait), (max-width: 40rem) {
  main {
    grid-template: "header" "speech" "paper" "stage" "controls" "menu" 1fr / minmax(0, 1fr);
    height: auto;
    min-height: 100dvh;
  }

  /* The header keeps to two rows, since a third would push the keys off the screen. */
  main > header {
    display: grid;
    grid-template: "title title tools" "progress money money" / minmax(0, 1fr) auto auto;
    gap: 0;
    padding: 0.25rem 0.6rem;
  }

  h1 { grid-area: title; font-size: 1.15rem }
  .tools { grid-area: tools }
  .progress, .money { font-size: min(1rem, 4.2vw) }
  .progress { grid-area: progress }
  .money { grid-area: money; justify-self: end; margin-left: 0.6rem }
  aside { --edge: 0px; display: contents }
  .stage { width: 100%; height: min(100vw, 60dvh); min-height: 19rem }
  .speech { grid-area: speech; min-height: 4.6rem; margin: 0.4rem 0.5rem; padding: 0.35rem 0.75rem }
  .speech p { font-size: 1rem }

  /* Most tickets and bills fit in this height, so the keys seldom move under a thumb. */
  .paper { grid-area: paper; gap: 0.3rem; min-height: 11.5rem; margin: 0 0.5rem 0.3rem; padding: 0.5rem 0.7rem 0.85rem }
  .parts { gap: 0.15rem }
  .ticket .checks { display: flex; flex-wrap: wrap; gap: 0.1rem 0.7rem; padding: 0.25rem 0; font-size: 0.85rem }
  .advice { font-size: 0.9rem }
  .remark { padding: 0.4rem 0.7rem; font-size: 1rem }
  .menu { grid-area: menu; margin: 0.5rem }
  .controls { grid-area: controls; margin: 0.5rem }

  /* The closing buttons go above the typewriter. In a grid they couldn't stick beyond their own row. */
  main.closed { display: flex; flex-direction: column }
  .closed .controls { margin: 0; padding: 0.5rem }
  .closed .above-tags { order: 1; margin-bottom: calc(-1 * var(--room)) }
  .closed .stage { order: 2 }
  .closed .menu { order: 3; flex-basis: auto }
}
