.molecule { display: grid; justify-items: center; gap: 0.2rem; margin: 0 }
svg { width: 3.6rem; fill: var(--dark); stroke-linecap: round; stroke-linejoin: round }
figcaption { margin: 0; font-size: 0.8rem; color: var(--muted-ice); white-space: nowrap }

.bonds { stroke: #3a5878; stroke-width: 2.6; stroke-dasharray: 0.1 6.2 }
line { stroke: #8fb8dc; stroke-width: 6 }
.hydrogen { fill: #fff }
.oxygen { fill: #62c4f5 }
.lean { fill: none; stroke: var(--dark); stroke-width: 2.8 }
