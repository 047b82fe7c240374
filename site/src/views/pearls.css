.pearls { display: inline-flex; gap: 0.3em }

i {
  width: 0.9em;
  height: 0.9em;
  border-radius: 50%;
  box-shadow: inset 0 0 0 1px #47637a;
}

.won {
  background: radial-gradient(circle at 35% 30%, #fff, #f3e3f0 45%, #a9a4cf);
  box-shadow: 0 0 0.5em rgb(255 240 255 / 0.5);
}
