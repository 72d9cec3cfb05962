@import "stet/look";

@palette { color: #ffd45e }

:root {
  --gold: #ffd45e;
  --rival: #ff9be0;
  --edge: 1rem;
  --radius: 0.6rem;
  --font-heading: "Iowan Old Style", Palatino, Georgia, serif;

  /* A sideways phone's bars, their buttons, and the room above and below those. */
  --bar: 38px;
  --bar-button: 32px;
  --bar-margin: calc((var(--bar) - var(--bar-button)) / 2);
}

main {
  position: fixed;
  inset: 0;
  container-type: size;
  overflow: hidden;
  background: #0d4c84;
}

canvas {
  position: absolute;
  width: 100%;
  height: 100%;
  outline: none;

  /* One finger aims. Two are left to the browser, or an enlarged page couldn't be brought back. */
  touch-action: pinch-zoom;

  &.can-strike { cursor: grab }
  &.can-strike:active { cursor: grabbing }
}

.panel {
  position: absolute;
  padding: 0.85rem 1.1rem;
  border-radius: 1rem;
  background: rgb(8 30 50 / 0.88);
  box-shadow: 0 4px 18px rgb(0 15 30 / 0.3);
  color: #f2f8fa;
  font-variant-numeric: tabular-nums;
  user-select: none;

  /* A pull can begin on a panel, anywhere but on its controls. */
  pointer-events: none;
  :is(button, a, input) { pointer-events: auto }
  :is(h1, h2, p, dl) { margin: 0 }
  h2 { font-family: var(--font-heading) }
}

:is(.panel, dialog footer) button:not(.primary) {
  border-color: transparent;
  background: rgb(255 255 255 / 0.1);
  box-shadow: none;
  color: inherit;

  &:hover:enabled { background: rgb(255 255 255 / 0.2) }
  &[aria-pressed="true"] { color: var(--gold) }
}

.readout {
  inset: var(--edge) auto auto var(--edge);
  display: grid;
  grid-template-columns: 1fr auto;
  align-items: center;
  gap: 0.35rem 0.5rem;
  width: 20.5rem;

  h1 {
    grid-column: 1 / -1;
    color: var(--gold);
    font: 600 0.7rem var(--font-sans);
    letter-spacing: 0.12em;
    text-transform: uppercase;
  }

  h2 { font-size: 1.6rem; white-space: nowrap }
  dl { grid-column: 1 / -1; display: grid; grid-template-columns: repeat(3, 1fr); gap: 0.5rem }
  dl > div { display: block }
  dt { color: #9fbccd; font-size: 0.75rem }
  dd { margin: 0; font-size: 1.05rem; font-weight: 600; white-space: nowrap }
  &:has(.rival) dl { grid-template-columns: repeat(4, 1fr) }
  .rival > * { color: var(--rival) }
}

.ladder {
  display: flex;
  align-items: center;
  gap: 3px;

  span { aspect-ratio: 1; border-radius: 50%; background: rgb(255 255 255 / 0.22) }
  .played { background: var(--gold) }
  .playing { background: white }
}

.toolbar {
  inset: var(--edge) var(--edge) auto auto;
  display: flex;
  align-items: center;
  gap: 0.35rem;
  padding: 0.45rem;

  strong { padding-inline: 0.35rem; white-space: nowrap }
}

dialog {
  background: #0b2438;

  h2 { color: var(--gold); font: 600 1.5rem var(--font-heading) }

  /* On the other side, Close could lie over Start over, which would get a second press. */
  footer { justify-content: start }
}

/* The columns' words are over 16 pixels apart, except where a phone is too narrow to show the
   Watch links without scrolling. */
.scorecard {
  table { width: 100%; min-width: 0 !important; table-layout: auto }
  :is(th, td) { max-width: none; padding-inline: 9px }

  @media (width < 480px) {
    width: calc(100% - 1rem);
    max-width: none;
    padding-inline: 0.5rem;

    :is(th, td) { font-size: 0.8rem }
  }

  @media (width < 390px) { :is(th, td) { padding-inline: 0.2rem } }
}

.help {
  width: min(46rem, 100% - 1rem);
  max-width: none;

  h2 { outline: none }
  .columns { --column-width: 13rem }
  ul { margin: 0; padding: 0; list-style: none }
  li { margin-block-end: 0.7rem }
  dl > div { padding-block: 0.15rem }
}

@media (width < 820px) { :root { --edge: 0.5rem } }

/* On a phone the readout spans the top, and the toolbar goes under it. */
@media (width < 660px) {
  .readout { right: var(--edge); gap: 0.1rem; width: auto; padding-block: 0.5rem }
  .readout h2 { font-size: 1.3rem }
  .readout dl { display: flex; justify-content: space-between }
  .readout dl > div { display: flex; align-items: baseline; gap: 0.35rem }
  .readout dd { font-size: 0.95rem }

  .toolbar {
    --readout-height: 5rem;
    --gap-above: 0.8rem;
    top: calc(var(--edge) + var(--readout-height) + var(--gap-above));
    gap: 0.2rem;
    padding: 0.2rem;
    border-radius: 0.8rem;
  }
}

/* The narrowest phones give up the title for a fourth figure. */
@media (width < 440px) {
  .readout:has(.rival) {
    h1 { position: absolute; clip-path: inset(50%) }
    dl > div { display: block; line-height: 1.2 }
  }
}

/* Buttons are taller on a touch screen, and the panels have to keep to layout.stet's heights. */
@media (pointer: coarse) {
  .toolbar { --gap-above: 0.15rem }

  /* At these widths the toolbar would run off the screen, or into the readout. */
  @media (width < 340px) or (660px <= width < 690px) {
    .toolbar { gap: 2px }
    .toolbar strong { padding-inline: 0 }
  }
}

/* On a sideways phone the panels are two thin bars. layout.stet has these sizes too, so they're in
   pixels. The halves are there because it measures the screen in whole ones. */
@container (width >= 479.5px) and (height < 430.5px) {
  .panel {
    --toolbar-width: 256px;
    height: var(--bar);
    padding: 0 8px;
    border-radius: 0;
    box-shadow: none;
    font-size: 13px;

    button { height: var(--bar-button); min-height: 0; padding-block: 0 }
    button.icon { flex: none; width: var(--bar-button); min-width: 0 }
  }

  .readout {
    inset: 0 var(--toolbar-width) auto 0;
    display: flex;
    gap: 12px;
    width: auto;

    h1 { position: absolute; clip-path: inset(50%) }
    h2 { flex: none; width: 88px; font-size: 17px }
    dl { display: grid; grid-template-columns: 48px 48px auto; gap: 8px; line-height: 1.2 }
    dl > div { display: block }
    dt { font-size: 11px; white-space: nowrap }
    dd { font-size: 14px }

    &:has(.rival) {
      gap: 8px;

      h2 { width: 80px; font-size: 15px }
      dl { grid-template-columns: 42px 42px 52px 52px; gap: 6px }
    }
  }

  .toolbar {
    inset: 0 0 auto auto;
    justify-content: end;
    gap: 4px;
    width: var(--toolbar-width);

    strong { padding-inline: 2px }
  }

  @container (width < 720px) { .ladder { display: none } }
  @container (width < 560px) { .readout h2 { position: absolute; clip-path: inset(50%) } }
}

/* The rest of this file is the dock. It has one of three arrangements:

     In play               In my own replay        Watching a journey
     advice | buttons      slider                  verdict | Play against it
                           verdict | buttons       slider

   Where that's too narrow, the advice or the verdict takes a row of its own, above the rest. */
.dock {
  display: flex;
  flex-wrap: wrap;
  align-items: center;
  justify-content: space-between;

  /* Mulligan and Start over keep to the last corner, whatever is beside or above them. */
  .row { align-self: end; justify-content: end }
  .undo { display: flex; gap: var(--gap) }
  &.own-round .scrubber { order: -1 }
}

.advice, .verdict { flex: 1 1 0 }

.verdict {
  h2 { color: var(--gold) }
  p { color: #bcd3df }
  .rival { color: var(--rival) }
}

/* A shared journey or a match has more to say in the same height, whatever count its link gives. */
.verdict.long {
  display: flex;
  flex-wrap: wrap;
  align-items: baseline;
  column-gap: 0.6rem;
  min-width: 0;
  line-height: 1.15;
  white-space: nowrap;

  h2 { line-height: 1.1 }
  p { width: 100%; overflow: hidden; text-overflow: ellipsis }
}

.scrubber {
  display: flex;
  align-items: center;
  gap: 0.6rem;
  width: 100%;
  white-space: nowrap;

  input { flex: 1; min-width: 0 }
}

/* On any screen but a sideways phone, the dock floats over the course. */
@container not ((width >= 479.5px) and (height < 430.5px)) {
  .dock {
    inset: auto var(--edge) var(--edge);
    gap: 0.6rem 1rem;
    max-width: 52rem;
    margin-inline: auto;
    padding-block: 0.65rem;

    .row { --gap: 0.4rem }

    /* A touch screen's taller buttons have to fit in layout.stet's height too. */
    @media (pointer: coarse) { row-gap: 0.25rem; padding-block: 0.25rem }
  }

  .verdict h2 { font-size: 1.5rem }
  .verdict p { font-size: 0.85rem }
  .verdict.long h2 { font-size: 1.2rem }
  .verdict.long p { font-size: 0.75rem }

  @media (width < 820px) {
    .dock { padding-inline: 0.5rem }
    .dock button:not(.icon) { padding-inline: 0.5rem; font-size: 0.8rem }
  }

  /* The words take the first row, and the rest is centered below them. */
  @media (width < 660px) {
    .advice, .verdict { flex-basis: 100%; order: -2 }
    .dock, .verdict.long { justify-content: center; text-align: center }
    .dock .row { width: 20rem }
    .dock .row > button { flex-grow: 1 }
  }

  /* The slider gives up its labels for Share. */
  @media (width < 440px) {
    .scrubber small { display: none }
    .verdict.long h2 { font-size: 1rem }
    .verdict.long strong { font-size: 0.85rem }
  }

  @media (width < 340px) { .verdict.long p { font-size: 0.7rem } }
}

/* On a sideways phone it's the bottom bar, and the replay adds a row to it. */
@container (width >= 479.5px) and (height < 430.5px) {
  .dock {
    --replay-row: 46px;
    inset: auto 0 0;
    align-content: center;
    gap: 4px 8px;
    line-height: 1.2;

    &.in-replay { height: calc(var(--bar) + var(--replay-row)) }
    button:not(.icon) { gap: 4px; padding-inline: 6px; font-size: 12px }

    /* The round's buttons stay in the middle of the bar, however tall the dock is. */
    .row { --gap: 4px; margin-block: var(--bar-margin) }
    &.own-round { align-content: end; row-gap: 0 }
    &.own-round .verdict { margin-block: 2px }
  }

  .advice, .verdict { width: 0 }
  .advice.with-notice, .verdict p { font-size: 11px; line-height: 1.1 }
  .verdict h2 { font-size: 17px; line-height: 1.1; white-space: nowrap }
  .verdict.long h2 { font-size: 16px }

  /* A match's result takes the first row, and the buttons join the slider. */
  @container (width < 600px) {
    .dock.in-match {
      .verdict { flex-basis: 100%; order: -2 }
      .scrubber { flex: 1; gap: 4px; width: 0 }
      .scrubber :is(small, button:not(.icon) svg) { display: none }
    }
  }
}

/* A toast lies over the dock, where it doesn't hide the ball, and stops no press. */
.toasts {
  --toasts-inset: auto 0 calc(var(--edge) + 0.5rem) 0;
  --buttons-height: 2.75rem;
  --gap-below: 0.5rem;
  width: max-content;
  margin-inline: auto;
  pointer-events: none;

  /* It's lifted clear of the round's buttons. */
  main:has(.own-round) & { translate: 0 calc(-1 * (var(--buttons-height) + var(--gap-below))) }

  @container (width >= 479.5px) and (height < 430.5px) {
    --toasts-inset: auto 0 var(--bar-margin) 0;
    --buttons-height: var(--bar);
    --gap-below: 6px;

    main:has(.own-round) & { margin-inline-end: 8px }
  }
}

.toast {
  min-height: 0;
  padding: 0.35rem 0.9rem;
  border: none;
  background: #f2f8fa;
  color: #0b2438;
  font-weight: 600;
  pointer-events: none;

  button, &:not(:last-child) { display: none }
}
