@import "stet/look";

@palette { color: #ffb648; gray: cool }

:root {
  --radius: 10px;
  --font-heading: "Iowan Old Style", "Palatino Linotype", Palatino, Georgia, serif;
  --deep: #06121f;
  --line: #1b3449;
  --mist: #a3bccd;
  --gold: #ffb648;
  --aim: #8ff3ff;
  --gutter: 1.25rem;
  --dial-size: clamp(11rem, 100dvh - 29rem, 18rem);
}

body { background: var(--deep) }
dialog { border: 1px solid var(--line); background: #0b1e2f }
dialog h2 { font-size: 1.6rem }

/* Under the header, a notice covers none of the buttons. */
.toasts { --toasts-inset: 3.5rem auto auto var(--gutter) }
.toast { border: 1px solid var(--line); background: #0b1e2f }

.game {
  display: grid;
  grid-template:
    "header header" auto
    "stage brief" auto
    "stage tally" auto
    "stage dial" 1fr
    "stage controls" auto
    "timeline controls" auto
    / minmax(0, 1fr) 21rem;
  min-height: 100dvh;
  background: var(--deep);
}

.game > header {
  display: flex;
  grid-area: header;
  align-items: center;
  gap: 0.25rem;
  padding: 0.5rem var(--gutter);
}

h1, h2, h3 { margin: 0; font-family: var(--font-heading) }
h1 { flex: 1; color: #ffdfa8; font-size: 1.4rem; font-style: italic; font-weight: 400 }

@media (width < 50rem) and (orientation: portrait) {
  :root { --gutter: 0.75rem; --dial-size: min(46vw, 14rem) }

  .game {
    grid-template:
      "header header" auto
      "brief brief" auto
      "stage stage" minmax(15rem, 1fr)
      "timeline timeline" auto
      "tally tally" auto
      "dial controls" auto
      / minmax(0, 1fr) minmax(0, 1fr);
    padding-bottom: 0.5rem;
  }

  .toasts { --toasts-inset: 5.25rem auto auto var(--gutter) }
  h1 { font-size: 1.1rem }
  .game > header button { padding-inline: 0.55rem }
}

/* A phone on its side has room for the dial only beside the buttons. */
@media (height < 36rem) and (orientation: landscape) {
  :root { --gutter: 0.75rem; --dial-size: 10.5rem }

  .game {
    grid-template:
      "header header header" auto
      "stage brief brief" auto
      "stage tally tally" auto
      "stage dial controls" 1fr
      "timeline dial controls" auto
      / minmax(0, 1fr) 11.5rem 12rem;
  }
}
