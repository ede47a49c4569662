.desk { grid-area: desk; display: flex; flex-direction: column; gap: 12px; min-height: 0; padding: 16px 24px 14px 20px }
.blotter { display: flex; flex: none; flex-direction: column; gap: 12px; margin-top: auto }

.paper {
  padding: 12px 16px 8px;
  border: 2px solid var(--ink);
  box-shadow: 5px 5px 0 #2b283333;
  font-family: var(--font-typed);
  rotate: -1.5deg;
  cursor: grab;
  touch-action: none;
  animation: hand-over 0.18s ease-out;
}

.paper h2 { margin: 0; padding-bottom: 6px; border-bottom: 4px double; font-size: 0.9rem; letter-spacing: 0.06em; text-align: center; text-transform: uppercase }
dl { display: block; margin: 0 }
dl div { display: flex; align-items: center; height: max(2.25rem, clamp(36px, 7dvh, 58px)) }
dl div + div { border-top: 1px dotted }
dt { flex: 0 0 max(68px, 4.25rem); color: inherit; font-size: 0.8rem }
dd { display: flex; align-items: center; gap: 8px; margin: 0; font-size: 1.45rem; font-weight: 700; line-height: 1.2; text-transform: uppercase; white-space: nowrap }
dd :global(svg) { flex: none; font-size: 1.4em }
.stamp { padding: 2px 8px; border: 4px double; border-radius: 6px; color: #8c1610; rotate: -4deg }
.stamp :global(svg) { font-size: 1em }

.remark, .lull { margin: 0; font: italic 1rem / 1.25 var(--font-heading); text-align: center }
.remark { display: grid; place-items: center; min-height: 54px; padding: 4px 14px; border: 2px solid; border-radius: 18px; background: white }
.lull { padding: 48px 12px; border: 2px dashed #2b283355 }

@keyframes hand-over {
  from { translate: 24px 30px; rotate: 5deg; opacity: 0 }
}

@variant medium {
  dd { font-size: 1.05rem }
}

@variant no-remark {
  .remark { display: none }
}

/* These heights add up to --strip-height, in layouts.css. */
@variant cramped {
  .desk { gap: 6px; padding: 6px 10px }
  .paper { padding: 0 8px; box-shadow: none; rotate: none }
  .paper h2, dt, .remark { display: none }
  dl { display: flex; justify-content: space-between }
  dl div, dl div + div { height: 46px; border: 0 }
  dd { gap: 4px; font-size: min(1.05rem, 4.6cqw) }
  .blotter { container-type: inline-size }
  .lull { height: 50px; padding: 12px }
}

@variant upright {
  .desk { height: var(--upright-desk-height); background: #7a4a32 }
  .lull { color: var(--paper) }
}
