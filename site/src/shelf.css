div { display: grid; grid-template-columns: repeat(5, 1fr); gap: 0.5rem }
button { padding: 0; min-width: 0; transition: scale 120ms }
button:hover { scale: 1.08 }
canvas { display: block; width: 100%; aspect-ratio: 1; border-radius: 0.45rem }
