@import "stet/look";

@palette { color: #62c4f5; gray: cool }

:root {
  --water: #0b1c30;
  --edge: #1f3b58;
}

body {
  background: radial-gradient(90rem 60rem at 30% 0, #10304e, #06111f 75%) #06111f;
  min-height: 100dvh;
}

main {
  display: grid;
  grid-template: "stage header" auto "stage panel" 1fr / auto 22rem;
  gap: 1rem 2rem;
  justify-content: center;
  padding: 1.5rem;
  background: none;
}

main > header { grid-area: header }

.stage {
  grid-area: stage;
  align-self: start;
  width: max(20rem, min(100dvh - 3rem, 100vw - 28rem, 58rem));
  border-radius: 1.25rem;
  background: var(--water);
  box-shadow: 0 0 0 1px var(--edge), 0 1.5rem 4rem #0008;
}

#sheet {
  display: block;
  width: 100%;
  aspect-ratio: 1;
  border-radius: inherit;
  touch-action: none;
  cursor: pointer;
}

.panel {
  grid-area: panel;
  display: flex;
  flex-direction: column;
  gap: 1rem;
}

.toolbar { display: flex; gap: 0.5rem }
