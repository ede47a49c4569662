.tray { min-height: 0; margin: -6px; padding: 6px; overflow: hidden auto; scrollbar-width: thin }

.memo {
  display: grid;
  gap: 6px;
  padding: 10px 14px 12px;
  border-top: 6px solid var(--red-tape);
  background: var(--paper);
  box-shadow: 3px 3px 0 #2b283333;
  font: 0.95rem / 1.28 var(--font-heading);
  animation: arrive 0.45s ease-out;
}

h2 { margin: 0; color: var(--red-tape); font: 700 0.9rem var(--font-typed); letter-spacing: 0.06em; text-transform: uppercase }
p { margin: 0 }
.aside { color: #625b57; font-size: 0.92em; font-style: italic }
.choices { display: flex; flex-wrap: wrap; gap: 2px 12px }

@keyframes arrive {
  from { translate: -100% 0; rotate: -6deg }
}

@variant short {
  .memo { gap: 3px; padding: 6px 10px; font-size: 0.9rem; line-height: 1.2 }
}

@variant small-print {
  .memo { gap: 2px; padding: 4px 8px; border-top-width: 3px; font-size: 0.8rem; line-height: 1.2 }
  h2 { font-size: 0.75rem }
  label { min-height: 0 }
}

@variant narrow {
  h2 { display: none }
}
