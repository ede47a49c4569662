/* The blur keeps a break from being used to study the directory. */
.tea-break::backdrop { background: #1f3d3888; backdrop-filter: blur(14px) }
.tea-break { border-top: 6px solid var(--red-tape); background: var(--paper) }

h2 { font: 700 1.5rem var(--font-heading) }
ul { display: grid; gap: 6px; font: 1rem / 1.35 var(--font-heading) }
