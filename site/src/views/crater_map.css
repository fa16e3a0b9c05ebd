.map { container-type: inline-size }
.layers { position: relative; width: 100cqw; aspect-ratio: 1 }
canvas { position: absolute; inset: 0; width: 100%; height: 100% }
.over-plot { cursor: pointer }
