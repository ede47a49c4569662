/* It stays in view when the paper that it's on has been scrolled. */
.notice { position: sticky; top: 0; z-index: 1; margin: 0; padding: 2px 8px; background: var(--red-tape); color: white; font: 700 0.75rem / 1.15 var(--font-sans) }
