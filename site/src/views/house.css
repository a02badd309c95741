.house { display: block; width: 100%; height: 100%; user-select: none; -webkit-tap-highlight-color: transparent }

.piece { outline: none }
.piece[role=button] { cursor: pointer }
.target, .old-place { fill: transparent }
.piece:focus-visible .target { stroke: white; stroke-width: 3 }

@media (hover: hover) {
  .piece[role=button]:hover .target { fill: rgb(255 255 255 / 0.1) }
}

.halo { fill: currentColor; fill-opacity: 0.22; stroke: currentColor; stroke-width: 3 }
.halo.caught { color: var(--caught); animation: flare 0.7s ease-out }
.halo.mistaken { color: var(--missed); animation: fade 1.6s ease-in forwards }

@keyframes flare { from { fill-opacity: 0.9; stroke-width: 22 } }
@keyframes fade { from { fill-opacity: 0.6 } to { opacity: 0 } }
