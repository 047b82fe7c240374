@import "stet/look";

@palette { color: #ffb648; gray: cool }

:root {
  --radius: 12px;
  --font-heading: "Iowan Old Style", "Palatino Linotype", Palatino, Georgia, serif;
}

.game {
  display: grid;
  grid-template: "header" auto "stage" 1fr / 1fr;
  height: 100dvh;
  background: #06121f;
}
