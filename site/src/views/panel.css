.brief {
  grid-area: brief;
  padding: 0.25rem var(--gutter) 0.75rem;
}

h2 { font-size: 1.7rem }
p { margin: 0.25rem 0 0; color: var(--mist) }

.hint-cost { display: flex; align-items: center; gap: 0.35em; font-size: 0.8rem }
.helped { color: var(--aim) }

/* This floats over the foot of the stage. */
.caption {
  z-index: 1;
  grid-area: stage;
  place-self: end center;
  margin: 0.75rem;
  padding: 0.45em 1.1em;
  border: 1px solid var(--line);
  border-radius: 1.2em;
  background: rgb(6 18 31 / 0.9);
  color: #eaf7ff;
  font-size: 1rem;
  text-align: center;
  pointer-events: none;
}

.tally {
  display: grid;
  grid-area: tally;
  grid-template-columns: repeat(4, 1fr);
  gap: 0;
  margin: 0 var(--gutter) 0.75rem;
  padding: 0.5rem 0;
  border-block: 1px solid var(--line);
  text-align: center;
}

dt, small {
  color: var(--mist);
  font-size: 0.7rem;
  letter-spacing: 0.08em;
  text-transform: uppercase;
}

dd { margin: 0; font-size: 1.5rem; font-variant-numeric: tabular-nums; line-height: 1.2 }
.twitches dd { color: var(--gold) }
.food dd { color: #b9f780 }

@media (width < 50rem) and (orientation: portrait), (height < 36rem) {
  .brief { padding-block: 0 0.5rem }
  h2, dd { font-size: 1.2rem }
  p { margin: 0; font-size: 0.85rem }
  .caption { margin: 0.25rem; font-size: 0.8rem; line-height: 1.25 }
  .tally { display: flex; justify-content: space-around; margin-bottom: 0.5rem; padding: 0.1rem 0 }
  .tally div { display: flex; align-items: baseline; gap: 0.4em }
}
