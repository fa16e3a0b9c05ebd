.layers { position: relative; width: 100cqw; aspect-ratio: 1 }
.over-plot { cursor: pointer }
