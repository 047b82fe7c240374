.finish {
  z-index: 2;
  display: flex;
  flex-wrap: wrap;
  grid-area: stage;
  place-self: end center;
  align-items: center;
  justify-content: center;
  gap: 0.5rem 2.5rem;
  margin: 0.5rem;
  padding: 0.8rem 1.4rem;
  border: 1px solid #7a6236;
  border-radius: 1rem;
  background: rgb(6 18 31 / 0.94);
  box-shadow: 0 0 3rem rgb(255 182 72 / 0.25);
}

h2 { display: flex; align-items: center; gap: 0.6em; color: #ffdfa8; font-size: 1.4rem }
p { color: var(--mist) }
p + p { margin-top: 0 }

@media (prefers-reduced-motion: no-preference) {
  .finish { animation: surface 0.5s ease-out }
}

@keyframes surface { from { opacity: 0 } }

/* On a phone it would hide half of the reef, so it covers the controls instead. */
@media (width < 50rem) and (orientation: portrait), (height < 36rem) {
  .finish {
    grid-area: dial / dial / controls / controls;
    place-self: stretch;
    align-content: center;
    margin-block: 0;
    background: var(--deep);
    text-align: center;
  }

  h2 { justify-content: center }
}
