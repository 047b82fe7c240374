.timeline {
  display: flex;
  flex-wrap: wrap;
  grid-area: timeline;
  align-items: center;
  gap: 0.25rem;
  min-width: 0;
  padding: 0.4rem var(--gutter) 0.6rem;
}

.timeline > button {
  min-width: 2.5rem;
  min-height: 2.25rem;
  padding-inline: 0.6rem;
  border-color: var(--line);
  background: #0e2436;
}

.timeline > button:hover:not([aria-disabled="true"]) { background: #173850 }
.timeline > button span { min-width: 2.7em }

/* "Copy link" ends the strip's row, so that it takes no room from the slider. */
.timeline > .copy { flex: 0 0 4.75rem; align-self: stretch; min-height: 0; padding: 0 }

.strip {
  flex: 0 0 calc(100% - 5rem);
  height: 2.6rem;
  overflow: auto hidden;
  border-radius: 6px;
  outline: none;
  background: #091a2a;
  scrollbar-color: #47637a transparent;
  scrollbar-width: thin;
}

.strip > div { position: relative; height: 100% }

.strip button {
  position: absolute;
  top: 0;
  justify-content: center;
  height: 100%;
  min-width: 0;
  min-height: 0;
  padding: 0;
  border: 1px solid var(--deep);
  border-radius: 6px;
  background: #17506b;
  color: #eaf7ff;
  font-size: 0.8rem;
  font-variant-numeric: tabular-nums;
  text-align: center;
}

.strip .long { font-size: 10px; letter-spacing: -0.03em }
.strip .twitch { background: var(--gold); color: #3a1802; font-weight: 700 }
.strip .later { background: #0e2436; color: #8199ab }
.strip .later.twitch { background: #5e4522; color: #ffdfa8 }
.strip button:hover { border-color: var(--aim) }
.strip [aria-current="true"] { box-shadow: inset 0 0 0 2px #fff, inset 0 0 0 3px var(--deep) }

.slider { position: relative; flex: 1; height: 2.25rem; margin-inline: 0.25rem }

/* The track is drawn here, between the places that the middle of the thumb can reach. */
.slider > svg {
  position: absolute;
  inset: 25% 8px;
  width: calc(100% - 16px);
  height: 50%;
  overflow: visible;
  background: linear-gradient(90deg, #3a9fc0 var(--shown), var(--line) 0) center / 100% 6px no-repeat;
}

.slider path { stroke: var(--gold); stroke-width: 3px; vector-effect: non-scaling-stroke }

input {
  position: absolute;
  width: 100%;
  height: 100%;
  margin: 0;
  padding: 0;
  background: none;
  appearance: none;
  cursor: pointer;
  touch-action: none;
}

input:focus-visible { border-radius: 6px; outline: 2px solid var(--aim) }
input::-webkit-slider-runnable-track { height: 16px; background: none }
input::-moz-range-track { background: none }
input::-moz-range-thumb { background: #fff; box-shadow: none }

input::-webkit-slider-thumb {
  width: 16px;
  height: 16px;
  margin: 0;
  border: 0;
  border-radius: 50%;
  background: #fff;
  box-shadow: none;
  appearance: none;
}

@media (width < 64rem), (height < 36rem) {
  .timeline { padding-block: 0.25rem }
  .timeline > button span { display: none }
  .strip { height: 2.1rem }
}
