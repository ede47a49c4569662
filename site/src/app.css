main {
  display: grid;
  grid-template:
    "header header header header" auto
    ".      desk   tower  .     " minmax(0, 1fr)
    "lobby  lobby  lobby  lobby " clamp(110px, 21dvh, 190px)
    / 1fr 340px minmax(0, 940px) 1fr;
  height: 100dvh;
  min-height: 520px;
  overflow: clip;
  background: linear-gradient(#9fd0d8, #f6ecd0 80%);
  color: var(--ink);
  user-select: none;
}

header {
  grid-area: header;
  display: flex;
  align-items: center;
  gap: 4px 24px;
  padding: 6px 20px;
  border-bottom: 3px solid var(--brass);
  background: var(--baize);
  color: var(--paper);
}

h1 { margin: 0 auto 0 0; font-size: 1.45rem; letter-spacing: 0.02em }
