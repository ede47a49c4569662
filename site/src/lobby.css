.lobby {
  grid-area: lobby;
  display: grid;
  grid-template: 100% / minmax(0, 190px) minmax(0, 1090px);
  justify-content: center;
  padding: 6px 0 22px;
  border-top: 8px solid #8d8272;
  background:
    repeating-conic-gradient(#cdbf9f 0 25%, #e9dfc6 0 50%) bottom / 60px 34px repeat-x,
    linear-gradient(#0000 52%, #7a4a32 0 54%, #a9b99f 0),
    repeating-linear-gradient(90deg, #f1e6c8 0 22px, #eaddba 0 44px);
}

.counter { align-self: end; width: 100%; height: 88%; font: 700 13px var(--font-heading) }
.line { position: relative; --step: calc(100% / 11.2) }
.spot, .door, .visitor { position: absolute; left: calc(var(--place) * var(--step)); width: var(--step) }

.spot {
  bottom: -18px;
  background: radial-gradient(closest-side, var(--baize) 96%, #0000) center / 70% 100% no-repeat;
  color: var(--paper);
  font: 700 11px / 17px var(--font-sans);
  text-align: center;
}

.spot:nth-child(n + 8) { --baize: var(--red-tape) }

.door {
  bottom: 12px;
  height: 88%;
  border: 3px solid #5b3f2e;
  border-bottom: 0;
  border-radius: 60px 60px 0 0;
  background: linear-gradient(90deg, #bfe6ea 48%, #5b3f2e 0 52%, #bfe6ea 0);
}

.door span { display: block; margin-top: 32px; background: var(--red-tape); color: white; font-size: 11px; font-weight: 700; text-align: center }

.visitor {
  bottom: 0;
  height: 100%;
  min-width: 0;
  padding: 0;
  border: 0;
  background: none;
  cursor: grab;
  touch-action: none;
  transition: left 0.3s ease-out;
  animation: walk-in 0.7s ease-out;
}

.visitor[aria-pressed="true"] { background: radial-gradient(closest-side, #fff 45%, #fff0) }
.visitor[aria-pressed="true"]::before { content: "▼" / ""; position: absolute; inset: -8px 0 auto; z-index: 2; color: var(--red-tape); text-align: center; pointer-events: none }
.visitor.lifted { opacity: 0.25 }

/* A figure can reach into a neighbor's button. So all of the figures lie above all of the buttons,
   and only what's drawn of them takes a press. */
.visitor :global(svg) { position: relative; z-index: 1; width: 100%; height: 100%; pointer-events: none; transform-origin: bottom; animation: waddle 0.23s 3 }
.visitor :global(.person) { pointer-events: visiblePainted }

@keyframes walk-in {
  from { left: calc(10 * var(--step)) }
}

@keyframes waddle {
  25% { rotate: 5deg }
  75% { rotate: -5deg }
}

.door.boarded { background: repeating-linear-gradient(45deg, var(--brass) 0 12px, var(--ink) 0 24px) }
.crowded .door span { animation: alarm 0.5s infinite alternate }
.crowded { box-shadow: inset 0 0 36px 4px #d8483fbb }

@keyframes alarm {
  to { scale: 1.25 }
}

@variant narrow {
  .lobby { grid-template-columns: 100%; padding: 4px 2px 20px 8px; border-top-width: 4px }
  .counter { display: none }
  .visitor :global(svg) { width: 130%; max-width: none; margin-left: -15% }
  .door span { margin-top: 18px; font-size: 9px; line-height: 1.1 }
}
