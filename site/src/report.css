.report {
  grid-area: desk / desk / lobby / desk;
  align-self: start;
  z-index: 3;
  display: flex;
  flex-direction: column;
  gap: 6px;
  max-height: calc(100% - 32px);
  margin: 16px 16px 16px 20px;
  padding: 9px 14px;
  overflow: hidden auto;
  border-top: 6px solid var(--midnight);
  background: var(--paper);
  box-shadow: 3px 3px 0 #2b283333;
  font: 0.95rem / 1.28 var(--font-heading);
  scroll-padding: 6px;
  scrollbar-width: thin;
}

h2 { margin: 0; outline: 0; color: var(--midnight); font: 700 0.9rem var(--font-typed); text-transform: uppercase }
.apology { margin: 0; color: #625b57; font-style: italic }
ol { margin: 0; padding: 0; list-style: none }
li { margin: 0; padding: 0.3em 0; border-top: 1px dotted }
button { flex: none; font-family: var(--font-sans) }
.drying { opacity: 0.4 }

@variant small-print {
  .report { gap: 1px; max-height: calc(100% - 12px); margin: 6px; padding: 3px 8px 4px; border-top-width: 3px; font-size: 0.8rem; line-height: 1.2 }
  h2 { font-size: 0.75rem }
  li { padding: 0.15em 0 }
}

@variant upright {
  .report { height: var(--upright-report-height); max-height: none; margin: 0 }
}
