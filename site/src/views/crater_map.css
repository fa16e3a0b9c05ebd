.layers { position: relative; width: 100cqw; aspect-ratio: 1 }
canvas { position: absolute; inset: 0; width: 100%; height: 100% }
.over-plot { cursor: pointer }
.map { container-type: inline-size; overflow: hidden; border-radius: 12px; box-shadow: 0 1px 6px rgb(70 50 20 / 0.3) }
