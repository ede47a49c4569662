.gallery {
  grid-area: 2 / 1 / -1 / -1;
  display: grid;
  grid-template: minmax(0, 1fr) / minmax(0, 760px) max(340px, 21.25rem);
  justify-content: center;
  gap: 28px;
  padding: 24px;
  overflow-y: auto;
  background: repeating-linear-gradient(90deg, #5d2a2c 0 26px, #542527 0 52px);
  animation: unveil 0.6s;
}

.wall { min-width: 0; min-height: 0 }
.wall > :global(div) { border: 0; background: none }
.wall :global(#portrait) { width: 100%; height: 100% }

.review {
  align-self: safe center;
  display: grid;
  gap: 12px;
  padding: 22px;
  border-top: 6px solid var(--brass);
  background: var(--paper);
  box-shadow: 6px 6px 0 #0004;
  user-select: text;
}

h2 { margin: 0; outline: 0; font: 700 1.7rem / 1.1 var(--font-heading) }
.critique { margin: 0; font: italic 1.1rem / 1.3 var(--font-heading) }
dl { display: block; margin: 0 0 6px }
dl div { display: flex; align-items: baseline; justify-content: space-between; gap: 16px; padding: 7px 0; border-bottom: 1px dotted }
.best { margin: 0; font-size: 0.85rem; text-align: center }
dt { flex: none }
dd { margin: 0; font: 700 1.2rem var(--font-heading); text-align: end }

@keyframes unveil {
  from { opacity: 0 }
}

@variant narrow {
  .gallery { gap: 10px; padding: 10px }
}

@variant upright {
  .gallery { grid-template: minmax(300px, 1fr) auto / 100% }
}

@variant cramped {
  .review { grid-template-columns: 1fr 1fr; gap: 6px; padding: 10px 12px }
  .review > :global(:not(button)) { grid-column: 1 / -1 }
  button { padding-inline: 6px }
  h2 { font-size: 1.25rem }
  .critique, dd { font-size: 0.95rem }
  dl div { padding: 2px 0 }
}

/* A touch screen's buttons have larger print, which can be too wide for two side by side. */
@media (pointer: coarse) {
  button { white-space: normal }
}
