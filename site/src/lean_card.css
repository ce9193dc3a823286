#lean { grid-template-columns: 6rem 1fr; align-items: center; gap: 1rem; padding-block: 0.7rem }
#lean h2 { color: var(--tint); margin-bottom: 0.3rem }

dl { display: grid; grid-template-columns: auto 1fr; align-items: baseline; gap: 0 0.7rem; font-size: 0.92rem }
dt { color: var(--muted-ice) }
dd { margin: 0; color: #fff; white-space: nowrap }

svg { fill: none; stroke-linecap: round; stroke-linejoin: round }
circle { fill: var(--tint) }
.grid { stroke: var(--edge) }
.goal { stroke: var(--tint); stroke-width: 5 }
.step { stroke: #fff; stroke-width: 2 }
