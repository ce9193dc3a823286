@import "stet/look";

@palette { color: #62c4f5; gray: cool }

:root {
  --water: #0b1c30;
  --edge: #1f3b58;
  --dark: #08172a;
  --muted-ice: #9db8d2;
  --alarm: #ff7a7e;
  --hint: #ffe066;
  --supposed: #ff9f43;
  --font-size: 15px;
}

body {
  background: radial-gradient(90rem 60rem at 30% 0, #10304e, #06111f 75%) #06111f;
  min-height: 100dvh;
}

main {
  display: grid;
  grid-template: "stage header" auto "stage panel" 1fr / auto 22rem;
  gap: 1rem 2rem;
  justify-content: center;
  padding: 1.5rem;
  background: none;
}

main > header { grid-area: header; display: flex; align-items: center; justify-content: space-between }
h1 { margin: 0; font-size: 1.7rem }

.stage {
  grid-area: stage;
  align-self: start;
  width: max(14rem, min(100dvh - 3rem, 100vw - 28rem, 58rem));
  position: sticky;
  top: 1.5rem;
  border-radius: 1.25rem;
  background: var(--water);
  box-shadow: 0 0 0 1px var(--edge), 0 1.5rem 4rem #0008;
}

.stage[aria-busy="true"] { opacity: 0.5 }
.stage.supposing { outline: 3px dashed var(--supposed); outline-offset: 4px }

#sheet {
  display: block;
  width: 100%;
  aspect-ratio: 1;
  border-radius: inherit;
  touch-action: pinch-zoom;
  cursor: pointer;
}

.panel {
  grid-area: panel;
  display: flex;
  flex-direction: column;
  gap: 1rem;
}

.panel button:not(.primary, .ghost, .plain) { background: #15304d; border-color: var(--edge) }
.panel button:not(.primary, .plain):enabled:hover { background: #1e4167 }

.panel nav { display: grid; gap: 0.6rem }
.levels { display: flex; gap: 0.4rem }
.levels button { flex: 1; flex-direction: column; gap: 0; height: auto; padding: 0.4rem 0 }
.levels small { color: var(--muted-ice); font-weight: 400 }
.levels button[aria-pressed="true"] { box-shadow: inset 0 0 0 2px var(--primary); color: #fff }

.numbers { display: flex; align-items: center; gap: 0.5rem }
.numbers label { display: flex; flex-direction: row; align-items: center; gap: 0.5rem; width: auto }
.numbers input { width: 3.6rem; text-align: center; background: var(--water) }
#progress { margin-left: auto; color: var(--muted-ice); font-variant-numeric: tabular-nums; white-space: nowrap }

.toolbar { display: flex; gap: 0.4rem }
.toolbar button { flex: 1; padding-inline: 0; min-height: 2.5rem }
.toolbar.stacked button { flex-direction: column; gap: 0.1rem; height: auto; padding-block: 0.35rem 0.2rem; font-size: 0.85rem }

.panel section {
  display: grid;
  gap: 0.6rem;
  padding: 1rem 1.1rem;
  border: 1px solid var(--edge);
  border-radius: 0.9rem;
  background: var(--water);
  color: #c3d6e8;
}

.panel section header { display: flex; align-items: center; justify-content: space-between }
.panel :is(h2, p, dl, ol), dialog :is(h2, h3, p) { margin: 0 }
#coach > .primary { width: 100%; min-height: 2.5rem }
.panel h2.trouble { color: var(--alarm) }
.panel h2 { font-size: 1.02rem; color: #fff }
.panel section.hinting { border-color: var(--hint) }
.hinting h2 { color: var(--hint) }
.panel section.supposing { border-color: var(--supposed) }
.supposing h2 { color: var(--supposed) }
.supposing li:first-child { list-style-type: "? " }
#red { display: grid; gap: 0.6rem; color: var(--alarm) }
#pencil { border-top: 1px solid var(--edge); padding-top: 0.4rem }
:is(.hinting, .supposing) li::marker { color: var(--supposed); font-weight: 700 }

/* A trial's card leaves room for the lean card and all that's above, and its long parts scroll. */
@media (min-height: 40rem) {
  #coach.supposing { max-height: max(24rem, 100dvh - 26rem) }
  #red, #pencil { position: relative; overflow-y: auto; scrollbar-color: var(--muted-ice) transparent }
}

.help, dialog.confirm { border: 1px solid var(--edge); background: var(--water) }
.help { width: min(42rem, 100vw - 1.5rem); max-width: none; color: #c3d6e8 }

.help[open] { display: grid; gap: 0.8rem }
.help header { display: flex; align-items: center; justify-content: space-between }
.help :is(h2, h3, b) { color: #fff }
.help h3 { margin-top: 0.5rem }

/* A notice may quote a link that has no spaces in it. */
.toast { overflow-wrap: anywhere }
.toast button { flex: none }

.molecules { display: flex; flex-wrap: wrap; justify-content: space-around; gap: 0.6rem }

/* In one column, the picker goes above the sheet and everything else below it. */
@media (max-width: 54rem) and (orientation: portrait), (max-width: 40rem) {
  main {
    display: flex;
    flex-direction: column;
    justify-content: start;
    gap: 0.6rem;
    max-width: 42rem;
    margin-inline: auto;
    padding: 0.6rem 0.6rem 2rem;
  }

  main > header { order: -2 }
  h1 { font-size: 1.35rem }
  .panel { display: contents }
  .panel nav { order: -1 }
  .levels button { padding-block: 0.2rem }
  #coach.supposing { max-height: none }
  .stage { position: static; width: 100%; border-radius: 0.8rem }
}
