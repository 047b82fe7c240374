.reef-list { width: min(54rem, 100vw - 1rem); max-width: none }

header, footer { display: flex; align-items: baseline; gap: 1rem }
p { margin: 0; color: var(--mist) }

section {
  display: grid;
  grid-template-columns: repeat(4, 1fr);
  gap: 0.4rem 0.5rem;
}

h3 { grid-column: 1 / -1; color: #ffdfa8; font-size: 1.05rem; font-style: italic; font-weight: 400 }

.tile {
  display: grid;
  grid-template-columns: auto 1fr;
  align-items: start;
  gap: 0.25rem 0.4rem;
  padding: 0.3rem;
  border: 1px solid var(--line);
  border-radius: var(--radius);
  background: var(--deep);
  line-height: 1.15;
  text-align: start;
}

.tile:hover { background: #12304a }
.tile[aria-current="true"] { border-color: var(--gold) }
.tile span { align-self: end }
.wild .tile { display: block; padding: 0.8rem 0.6rem; overflow-wrap: anywhere }

svg { grid-row: span 2; width: 4.2rem; height: auto; fill: #1a6a86 }
.food { fill: #9cf05a }
.perch { fill: #fff }
.start { fill: #ff9a33 }

@media (width < 50rem) {
  section { grid-template-columns: 1fr 1fr }
  svg { width: 3.2rem }
}
