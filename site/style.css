@import "stet/look";

@palette { color: #ffd45e }

:root {
  --gold: #ffd45e;
  --rival: #ff9be0;
  --edge: 1rem;
  --radius: 0.6rem;
  --font-heading: "Iowan Old Style", Palatino, Georgia, serif;
}

main {
  position: fixed;
  inset: 0;
  container-type: size;
  overflow: hidden;
  background: #0d4c84;
}

canvas {
  position: absolute;
  width: 100%;
  height: 100%;
  outline: none;

  /* One finger aims. Two are left to the browser, or an enlarged page couldn't be brought back. */
  touch-action: pinch-zoom;

  &.can-strike { cursor: grab }
  &.can-strike:active { cursor: grabbing }
}

.panel {
  position: absolute;
  padding: 0.85rem 1.1rem;
  border-radius: 1rem;
  background: rgb(8 30 50 / 0.88);
  box-shadow: 0 4px 18px rgb(0 15 30 / 0.3);
  color: #f2f8fa;
  font-variant-numeric: tabular-nums;
  user-select: none;

  /* A pull can begin on a panel, anywhere but on its controls. */
  pointer-events: none;
  :is(button, a, input) { pointer-events: auto }
  :is(h1, h2, p, dl) { margin: 0 }
  h2 { font-family: var(--font-heading) }
}

:is(.panel, dialog footer) button:not(.primary) {
  border-color: transparent;
  background: rgb(255 255 255 / 0.1);
  box-shadow: none;
  color: inherit;

  &:hover:enabled { background: rgb(255 255 255 / 0.2) }
  &[aria-pressed="true"] { color: var(--gold) }
}

.readout {
  inset: var(--edge) auto auto var(--edge);
  display: grid;
  grid-template-columns: 1fr auto;
  align-items: center;
  gap: 0.35rem 0.5rem;
  width: 20.5rem;

  h1 {
    grid-column: 1 / -1;
    color: var(--gold);
    font: 600 0.7rem var(--font-sans);
    letter-spacing: 0.12em;
    text-transform: uppercase;
  }

  h2 { font-size: 1.6rem; white-space: nowrap }
  dl { grid-column: 1 / -1; display: grid; grid-template-columns: repeat(3, 1fr); gap: 0.5rem }
  dl > div { display: block }
  dt { color: #9fbccd; font-size: 0.75rem }
  dd { margin: 0; font-size: 1.05rem; font-weight: 600; white-space: nowrap }
  &:has(.rival) dl { grid-template-columns: repeat(4, 1fr) }
  .rival > * { color: var(--rival) }
}

.ladder {
  display: flex;
  align-items: center;
  gap: 3px;

  span { aspect-ratio: 1; border-radius: 50%; background: rgb(255 255 255 / 0.22) }
  .played { background: var(--gold) }
  .playing { background: white }
}

.toolbar {
  inset: var(--edge) var(--edge) auto auto;
  display: flex;
  align-items: center;
  gap: 0.35rem;
  padding: 0.45rem;

  strong { padding-inline: 0.35rem; white-space: nowrap }
}

.dock {
  inset: auto var(--edge) var(--edge);
  display: flex;
  flex-wrap: wrap;
  align-items: center;
  justify-content: space-between;
  gap: 0.6rem 1rem;
  max-width: 52rem;
  margin-inline: auto;
  padding-block: 0.65rem;

  > p, .verdict { flex: 1 1 0 }

  /* Mulligan and Start over keep to the last corner, whatever is beside or above them. */
  .row { --gap: 0.4rem; align-self: end; justify-content: end }
  .undo { display: flex; gap: var(--gap) }
  .scrubber:has(+ .row) { order: -1 }
}

.verdict {
  h2 { color: var(--gold); font-size: 1.5rem }
  p { color: #bcd3df; font-size: 0.85rem }
}

/* A shared journey or a match has more to say in the same height, whatever count its link gives. */
.verdict:has(strong) {
  display: flex;
  flex-wrap: wrap;
  align-items: baseline;
  column-gap: 0.6rem;
  min-width: 0;
  line-height: 1.15;
  text-align: start;
  white-space: nowrap;

  h2 { font-size: var(--verdict-size, 1.2rem); line-height: 1.1 }
  p { width: 100%; overflow: hidden; font-size: 0.75rem; text-overflow: ellipsis }
  .rival { color: var(--rival) }
}

.scrubber {
  display: flex;
  align-items: center;
  gap: 0.6rem;
  width: 100%;
  white-space: nowrap;

  input { flex: 1; min-width: 0 }
}

/* A toast lies over the dock, where it hides neither the ball nor the round's buttons, and stops no
   press. */
.toasts {
  --toasts-inset: auto 0 calc(var(--edge) + 0.5rem) 0;
  width: max-content;
  margin-inline: auto;
  pointer-events: none;

  main:has(.undo) & { translate: 0 -3.25rem }
}

.toast {
  min-height: 0;
  padding: 0.35rem 0.9rem;
  border: none;
  background: #f2f8fa;
  color: #0b2438;
  font-weight: 600;
  pointer-events: none;

  button, &:not(:last-child) { display: none }
}

dialog {
  background: #0b2438;

  h2 { color: var(--gold); font: 600 1.5rem var(--font-heading) }

  /* On the other side, Close could lie over Start over, which would get a second press. */
  footer { justify-content: start }
}

/* The columns' words are over 16 pixels apart, except where a phone is too narrow to show the
   Watch links without scrolling. */
.scorecard {
  table { width: 100%; min-width: 0 !important; table-layout: auto }
  :is(th, td) { max-width: none; padding-inline: 9px }

  @media (width < 480px) {
    width: calc(100% - 1rem);
    max-width: none;
    padding-inline: 0.5rem;

    :is(th, td) { font-size: 0.8rem }
  }

  @media (width < 390px) { :is(th, td) { padding-inline: 0.2rem } }
}

.help {
  width: min(46rem, 100% - 1rem);
  max-width: none;

  h2 { outline: none }
  .columns { --column-width: 13rem }
  ul { margin: 0; padding: 0; list-style: none }
  li { margin-block-end: 0.7rem }
  dl > div { padding-block: 0.15rem }
}

@media (width < 820px) {
  :root { --edge: 0.5rem }
  .dock { padding-inline: 0.5rem }
  .dock button:not(.icon) { padding-inline: 0.5rem; font-size: 0.8rem }
}

/* On a phone the readout spans the top, and the toolbar goes under it. */
@media (width < 660px) {
  .readout { right: var(--edge); gap: 0.1rem; width: auto; padding-block: 0.5rem }
  .readout h2 { font-size: 1.3rem }
  .readout dl { display: flex; justify-content: space-between }
  .readout dl > div { display: flex; align-items: baseline; gap: 0.35rem }
  .readout dd { font-size: 0.95rem }
  .toolbar { top: 6.3rem; padding: 0.2rem; gap: 0.2rem; border-radius: 0.8rem }
  .dock { justify-content: center; text-align: center }
  .dock > :is(p, .verdict) { flex-basis: 100% }
  .dock .scrubber:has(+ .row) { order: 0 }
  .dock .row { width: 20rem }
  .dock .row > button { flex-grow: 1 }
  .verdict:has(strong) { justify-content: center; text-align: center }
}

/* The narrowest phones give up the title for a fourth figure, and the slider's labels for Share. */
@media (width < 440px) {
  .readout:has(.rival) {
    h1 { position: absolute; clip-path: inset(50%) }
    dl > div { display: block; line-height: 1.2 }
  }

  .scrubber small { display: none }
  .verdict { --verdict-size: 1rem }
  .verdict strong { font-size: 0.85rem }
  @media (width < 340px) { .verdict:has(strong) p { font-size: 0.7rem } }
}

/* Buttons are taller on a touch screen, and the panels have to keep to layout.stet's heights. */
@media (pointer: coarse) {
  .dock { row-gap: 0.25rem; padding-block: 0.25rem }
  @media (width < 660px) { .toolbar { top: 5.65rem } }

  /* At these widths the toolbar would run off the screen, or into the readout. */
  @media (width < 340px) or (660px <= width < 690px) {
    .toolbar { gap: 2px }
    .toolbar strong { padding-inline: 0 }
  }
}

/* On a sideways phone the panels are two thin bars. layout.stet has these sizes too, so they're in
   pixels. The halves are there because it measures the screen in whole ones. */
@container (width >= 479.5px) and (height < 430.5px) {
  .panel {
    --bar: 38px;
    --toolbar-width: 256px;
    height: var(--bar);
    padding: 0 8px;
    border-radius: 0;
    box-shadow: none;
    font-size: 13px;

    button { height: 32px; min-height: 0; padding-block: 0 }
    button.icon { flex: none; width: 32px; min-width: 0 }
  }

  .readout {
    inset: 0 var(--toolbar-width) auto 0;
    display: flex;
    gap: 12px;
    width: auto;

    h1 { position: absolute; clip-path: inset(50%) }
    h2 { flex: none; width: 88px; font-size: 17px }
    dl { display: grid; grid-template-columns: 48px 48px auto; gap: 8px; line-height: 1.2 }
    dl > div { display: block }
    dt { font-size: 11px; white-space: nowrap }
    dd { font-size: 14px }

    &:has(.rival) {
      gap: 8px;

      h2 { width: 80px; font-size: 15px }
      dl { grid-template-columns: 42px 42px 52px 52px; gap: 6px }
    }
  }

  .toolbar {
    inset: 0 0 auto auto;
    justify-content: end;
    gap: 4px;
    width: var(--toolbar-width);

    strong { padding-inline: 2px }
  }

  .dock {
    inset: auto 0 0;
    align-content: center;
    gap: 4px 8px;
    max-width: none;
    line-height: 1.2;
    text-align: start;

    > :is(p, .verdict) { flex-basis: 0; width: 0 }
    .row { --gap: 4px; width: auto; margin-block: 3px }
    .scrubber:has(+ .row) { order: -1 }
    button:not(.icon) { gap: 4px; padding-inline: 6px; font-size: 12px }
    > p:has(strong) { font-size: 11px; line-height: 1.1 }
    &:has(.scrubber) { height: 84px }
    &:has(.row) { align-content: end; row-gap: 0 }
    &:has(.row) .verdict { margin-block: 2px }
  }

  .toasts { --toasts-inset: auto 0 3px 0 }
  main:has(.undo) .toasts { margin-inline-end: 8px; translate: 0 -44px }
  .verdict h2 { font-size: 17px; line-height: 1.1; white-space: nowrap }
  .verdict p { font-size: 11px; line-height: 1.1 }

  .verdict:has(strong) {
    --verdict-size: 16px;
    justify-content: start;
    text-align: start;

    p { font-size: 11px; line-height: 1.1 }
  }

  /* A match's result takes the whole first row, and the buttons join the slider. */
  @container (width < 600px) {
    .dock:has(.rival) {
      .verdict { flex-basis: 100% }
      .scrubber { flex: 1; order: 0; gap: 4px; width: 0 }
      .scrubber :is(small, button:not(.icon) svg) { display: none }
    }
  }

  @container (width < 720px) { .ladder { display: none } }
  @container (width < 560px) { .readout h2 { position: absolute; clip-path: inset(50%) } }
}
