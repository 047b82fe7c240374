.shield { position: fixed; z-index: 3; aspect-ratio: 1; border-radius: 50% }
