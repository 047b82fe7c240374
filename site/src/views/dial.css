.dial {
  position: relative;
  display: grid;
  grid-area: dial;
  place-self: center;
  width: var(--dial-size);
  aspect-ratio: 1;
  background: radial-gradient(closest-side, #11405c, #0a2338 63%, transparent 64%);
}

p { place-self: center; margin: 0; color: var(--mist) }

svg {
  display: block;
  width: 100%;
  height: 100%;
  fill: none;
  stroke-linecap: round;
  stroke-linejoin: round;
}

button {
  position: absolute;
  width: 16%;
  height: 16%;
  min-width: 0;
  min-height: 0;
  padding: 0;
  border-radius: 50%;
  translate: -50% -50%;
  background: var(--gold);
  color: #4a2004;
  transition: background-color 0.15s, box-shadow 0.15s, scale 0.15s;
}

button path { stroke: currentColor; stroke-width: 1.5 }
.crowded button { width: 13%; height: 13% }

/* These can't be pressed, but they're the ones to watch. */
button:not([data-state="rested"]) { opacity: 1 }

button.hinted { box-shadow: 0 0 0 3px var(--deep), 0 0 0 5px var(--aim) }
button.aimed { background: var(--aim); scale: 1.15 }
button[data-state="next"] { background: #3d3526; color: #fff6d8; box-shadow: inset 0 0 0 2px #fff6d8 }
button[data-state="stroking"] { background: #fffbe8; box-shadow: 0 0 14px #ffe9a8 }
button[data-state="tired"] { background: #8c2415; color: #e79a86; scale: 0.8 }
button[data-state="lost"] { background: none; color: transparent; border: 1px dashed #5d7488 }

.pushes circle { fill: #fff6d8 }
.pushes polyline { stroke: #fff6d8; stroke-width: 0.6 }
.pushes path { stroke: var(--aim); stroke-width: 1.4 }
.pushes text { fill: var(--mist); font-size: 5.5px; text-anchor: middle }
