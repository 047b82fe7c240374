.shield-holder { display: contents }
.shield { all: unset; position: fixed; aspect-ratio: 1; border-radius: 50% }
