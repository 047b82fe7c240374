.brief {
  grid-area: brief;
  padding: 0.25rem var(--gutter) 0.75rem;
}

h2 { font-size: 1.7rem }
p { margin-top: 0.25rem; color: var(--mist) }

.tally {
  display: grid;
  grid-area: tally;
  grid-template-columns: repeat(4, 1fr);
  gap: 0;
  margin: 0 var(--gutter) 0.75rem;
  padding: 0.5rem 0;
  border-block: 1px solid var(--line);
  text-align: center;
}

dt, small {
  color: var(--mist);
  font-size: 0.7rem;
  letter-spacing: 0.08em;
  text-transform: uppercase;
}

dd { margin: 0; font-size: 1.5rem; font-variant-numeric: tabular-nums; line-height: 1.2 }
.twitches dd { color: var(--gold) }
.food dd { color: #b9f780 }

@media (width < 50rem) and (orientation: portrait) {
  .brief { padding-block: 0 0.5rem }
  h2, dd { font-size: 1.2rem }
  p { margin: 0; font-size: 0.85rem }
  .tally { padding: 0.25rem 0 }
}
