main {
  display: grid;
  grid-template:
    "header header header header" auto
    ".      desk   tower  .     " minmax(0, 1fr)
    "lobby  lobby  lobby  lobby " clamp(110px, 21dvh, 190px)
    / 1fr max(340px, 21.25rem) minmax(0, 940px) 1fr;
  height: 100dvh;
  min-height: var(--wide-page-height);
  overflow: clip;
  background: linear-gradient(#9fd0d8, #f6ecd0 80%);
  color: var(--ink);
  user-select: none;
}

header {
  grid-area: header;
  display: flex;
  align-items: center;
  gap: 4px 24px;
  padding: 6px 20px;
  border-bottom: 3px solid var(--brass);
  background: var(--baize);
  color: var(--paper);
}

.title { position: relative; display: flex; flex: auto; align-items: center; align-self: stretch }
h1 { margin: 0; font-size: 1.45rem; letter-spacing: 0.02em }

/* A waiting digit lies over the title, so that it hides and moves nothing that the player needs. */
.typed { position: absolute; inset: 0; display: flex; align-items: center; gap: 8px; margin: 0; padding: 0 8px; background: var(--brass); color: var(--ink); font-weight: 700; line-height: 1 }
.typed b { padding: 0.1em 0.25em; background: var(--ink); color: var(--paper); font: 700 1.4em / 1 var(--font-typed) }

.tallies { display: flex; gap: 22px; margin: 0 }
.tallies div { display: flex; align-items: baseline; gap: 7px }
.tallies dt { color: #c3d3c5; font-size: 0.72rem; letter-spacing: 0.1em; text-transform: uppercase }
.tallies dd { margin: 0; color: var(--brass); font: 700 1.45rem var(--font-heading); white-space: nowrap }

.today { display: flex; align-items: baseline; gap: 7px; margin: 0; white-space: nowrap }
.today span { font-size: 0.72rem; font-weight: 700; letter-spacing: 0.1em; text-transform: uppercase }
.today b { color: var(--brass); font: 700 1.45rem var(--font-heading) }

.controls { display: flex }
header button { border-color: var(--brass); background: none; color: var(--paper) }
header button:hover { background: #fff2 }

.closed {
  grid-area: 2 / 1 / -1 / -1;
  z-index: 6;
  place-self: center;
  max-width: 88%;
  padding: 0.3em 0.6em;
  border: 12px double;
  background: var(--paper);
  color: var(--red-tape);
  font: 700 clamp(1.8rem, 5vw, 3.6rem) / 1.1 var(--font-typed);
  text-align: center;
  text-transform: uppercase;
  rotate: -6deg;
  animation: slam 0.25s ease-in;
}

@keyframes slam {
  from { scale: 3; opacity: 0 }
}

@variant medium {
  main { grid-template-columns: 0 max(290px, 18.125rem) minmax(0, 1fr) 0 }
  h1 { font-size: 1.1rem }
  .today { flex-direction: column; align-items: center; gap: 0; line-height: 1.1 }
  .today span { font-size: 0.65rem; letter-spacing: 0 }
  .today b { font-size: 1.1rem }
}

@variant tight-header {
  header:has(.today), header:has(.today) .tallies { column-gap: 10px }
}

@variant narrow {
  main { grid-template: "header header" auto "desk tower" minmax(0, 1fr) "lobby lobby" var(--narrow-lobby-height) / 42% 58%; min-height: var(--narrow-page-height) }
  main:has(:global(.notice)) { min-height: calc(var(--narrow-page-height) + var(--narrow-notice-height)) }
  header { gap: 8px; padding: 2px 2px 2px 10px }
  h1 { font-size: 0.9rem; line-height: 1.1 }
  .typed { gap: 3px; margin: 0 -4px 0 -8px; padding: 0 3px; font-size: 0.7rem; font-weight: 400 }
  .tallies { gap: 8px }
  .tallies div { flex-direction: column; align-items: center; gap: 0 }
  .tallies dt { font-size: 0.6rem; letter-spacing: 0 }
  .tallies dd { font-size: 1.1rem }
}

@variant two-line-header {
  header:has(.today) { flex-wrap: wrap; row-gap: 0 }
  header:has(.today) .title { flex: 1 1 0 }
  .today { order: 1; flex: 100%; flex-direction: row; align-items: baseline; justify-content: center; gap: 6px }
  .today span, .today b { font-size: 0.8rem; line-height: 1 }
}

@variant upright {
  main, main:has(:global(.notice)) { grid-template: "header" auto "tower" minmax(0, 1fr) "desk" auto "lobby" var(--narrow-lobby-height) / 100%; min-height: var(--upright-page-height) }
}
