#tower {
  grid-area: tower;
  container-type: size;
  display: flex;
  flex-direction: column;
  overflow: hidden auto;
  scrollbar-width: thin;
}

/* The floors shrink so that they all show, until they'd be too small to read. Then they scroll. */
.floors {
  --row: clamp(30px, (100cqh - 12px) / (var(--floors) + 1.3), min(104px, 11cqw));
  --building: min(46cqw, 420px);
  margin-top: auto;
  padding-top: 8px;
}

.top, .floor {
  display: grid;
  grid-template: minmax(0, 1fr) / minmax(0, 1fr) var(--building);
  align-items: stretch;
  gap: 0;
  width: 100%;
}

.top { min-height: calc(var(--row) * 1.3) }

/* A dotted line leads from each sign to its story. A long sign makes its floor taller. */
.floor {
  position: relative;
  height: auto;
  min-height: var(--row);
  padding: 0;
  border: 0;
  border-radius: 0;
  background: repeating-linear-gradient(90deg, #2b283366 0 2px, #0000 0 7px) left / calc(100% - var(--building) / 2) 1px no-repeat;
  cursor: pointer;
  touch-action: manipulation;
}

.more { position: sticky; top: 0; z-index: 2; height: 0; margin: 0; text-align: end; pointer-events: none }
.more span { padding: 4px 6px; background: var(--red-tape); color: white; font-size: 0.75rem; font-weight: 700 }

hgroup {
  align-self: end;
  display: flex;
  flex-wrap: wrap;
  align-items: baseline;
  justify-content: space-between;
  gap: 0 12px;
  padding: 6px 12px;
  border-radius: 10px 10px 0 0;
  background: var(--brass);
}

h2 { margin: 0; font-size: 1rem; letter-spacing: 0.12em; text-transform: uppercase }
hgroup p { margin: 0; color: var(--ink); font-size: 0.85rem; font-weight: 700 }

.plate {
  display: flex;
  align-items: center;
  gap: 10px;
  padding: 0 8px;
  border: solid var(--brass);
  border-width: 0 4px 1px;
  background: var(--baize);
  color: var(--paper);
  text-align: start;
  white-space: normal;
}

.floor-number {
  flex: 0 0 30px;
  color: var(--brass);
  font: 700 clamp(17px, var(--row) * 0.42, 36px) / 1 var(--font-heading);
  text-align: center;
}

/* Each part of a form has a column of its own, so that the eye can run down it. */
.symbols { display: flex; gap: 3px; font-size: clamp(20px, var(--row) * 0.5, 28px) }
.symbols > span { display: flex; align-items: center; justify-content: center; width: 1.5em; height: 1.3em; border-radius: 3px; background: #0003 }
.symbols :global(svg) { flex: 0 1 auto; min-width: 0 }
.stamps { color: #ff9d8a }

.lettering { display: flex; flex: 1; flex-wrap: wrap; align-items: center; gap: 0 0.3em; min-width: 0; line-height: 1.08 }
.sign { font-size: clamp(12px, var(--row) * 0.3, 19px); font-weight: 700 }
.name { flex-basis: 100%; color: #c3d3c5; font: italic clamp(11px, var(--row) * 0.26, 16px) / 1.15 var(--font-heading) }

/* A mark follows its sign, on a line of its own if need be. The name says "by mail" if it shows. */
.mark { margin-block: 1px; padding: 1px 3px; border-radius: 3px; color: var(--ink); font-size: clamp(10px, var(--row) * 0.2, 14px); font-weight: 700; white-space: nowrap }
.new { background: var(--brass) }
.by-mail { display: none; background: #c3d3c5 }

/* A drawing fills its row, but has no say in the row's height. */
.drawing { justify-self: center; width: min(100%, var(--row) * 6); height: 0; min-height: 100%; overflow: visible; pointer-events: none }

.floor:focus-visible { z-index: 1; outline-offset: -3px }
.newest { animation: wedge-in 0.55s cubic-bezier(0.3, 1.5, 0.6, 1) }
.newest .plate { overflow: hidden; animation: fresh-paint 3s ease-in }
.newest .drawing { animation: slide-in 0.55s ease-out }

@media (hover: hover) {
  .floor:hover .plate { background: #2f5a52 }
}

/* The last visitor steps into the floor that they were sent to, which stamps its answer. */
.trip {
  position: absolute;
  inset: auto 0 0 auto;
  z-index: 1;
  display: flex;
  align-items: center;
  justify-content: center;
  width: var(--building);
  height: max(80%, 52px);
  pointer-events: none;
  animation: fade 0.4s 0.9s;
}

.trip :global(svg) { width: auto; height: 100% }
.answer { padding: 2px 8px; border: 4px double; background: white; color: #1d6b3a; font: 700 1rem var(--font-typed); text-transform: uppercase; rotate: -7deg; animation: thump 0.18s ease-in }
.answer.refused { color: var(--red-tape) }

@keyframes wedge-in { from { height: 0; min-height: 0 } to { height: var(--row); min-height: 0 } }
@keyframes slide-in { from { translate: 100% 0 } }
@keyframes fresh-paint { from { background: var(--red-tape) } }
@keyframes fade { to { opacity: 0 } }
@keyframes thump { from { scale: 2.2; opacity: 0 } }

#tower .target { background: linear-gradient(90deg, #fffb 80%, #fff0) }
#tower .target .plate { background: #44756b; box-shadow: inset 0 0 0 3px var(--paper) }

/* In a narrow window, the signs get the room and the offices' names are left out. */
@container (width < 900px) {
  .floors { --building: 30cqw }
}

@container (width < 740px) {
  .floors { --row: clamp(30px, (100cqh - 12px) / (var(--floors) + 1.3), 56px); --building: 25cqw }
  hgroup { padding: 2px 8px }
  h2, hgroup p { font-size: 0.72rem; line-height: 1.3 }
  .plate { gap: 4px; padding: 0 2px; border-width: 0 2px 1px }
  .floor-number { flex-basis: 20px }
  .symbols { gap: 1px; font-size: 17px }
  .sign { font-size: clamp(11px, var(--row) * 0.27, 15px) }
  .name { display: none }
  .by-mail { display: block }
  .trip { justify-content: end }
  .answer { font-size: 0.75rem; white-space: nowrap }
}
