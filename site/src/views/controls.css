.controls {
  display: grid;
  grid-area: controls;
  grid-template-columns: 1fr 1fr;
  align-content: center;
  gap: 0.5rem;
  padding: 0.75rem var(--gutter);
}

button {
  min-height: 2.6rem;
  padding-inline: 0.25rem;
  border-color: var(--line);
  background: #0e2436;
}

button:hover:not([aria-disabled="true"]) { background: #173850 }
label { grid-column: 1 / -1; justify-self: center; margin-top: 0.25rem }
