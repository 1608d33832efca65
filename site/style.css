@import "stet/look";

@palette { color: #1f7f9c; gray: warm }

:root {
  --font-heading: "Iowan Old Style", Palatino, Georgia, "Liberation Serif", serif;
  --radius: 10px;
  --paper: light-dark(#faf5ea, #171d1f);
  --panel: light-dark(#fffdf7, #212a2d);
  --rule: light-dark(#e6dac2, #364347);
}

html,
body {
  background: var(--paper);
}

/* The picture is as wide as it can be while everything above and below it still fits the window. */
main {
  display: grid;
  grid-template-columns: minmax(0, max(36rem, (100dvh - 17rem) * 100 / 64)) 19rem;
  justify-content: center;
  gap: 0.75rem 1.25rem;
  padding: 0.9rem 1.25rem;
}

main > header {
  grid-column: 1 / -1;
}

main > header,
hgroup,
.scenes {
  display: flex;
  flex-wrap: wrap;
  align-items: center;
  gap: 0.4rem;
}

main > header hgroup {
  align-items: baseline;
  gap: 0 0.9rem;
  margin-inline-end: auto;
}

main > header hgroup p {
  margin: 0;
  font-style: italic;
}

.scenes {
  margin-inline-end: 1rem;
}

.counter,
aside {
  display: flex;
  flex-direction: column;
  gap: 0.6rem;
  min-width: 0;
}

/* The rack */

.rack {
  display: grid;
  grid-template-columns: repeat(6, minmax(0, 1fr)) auto;
  align-items: center;
  gap: 0.25rem;
  padding: 0.15rem 0.6rem 0.15rem 0.15rem;
  border-radius: 14px;
  background: light-dark(#f0e5cd, #46565b);
}

.rack button {
  display: grid;
  justify-items: center;
  gap: 0;
  padding: 0.2rem 0;
  border-radius: 12px;
  font-size: 0.85rem;
  white-space: nowrap;
  cursor: grab;
  touch-action: none;
  user-select: none;
}

.rack button:hover {
  background: var(--panel);
}

.rack svg {
  width: min(100%, 5.2rem);
  height: auto;
  stroke-linecap: round;
  stroke-linejoin: round;
  transition: rotate 0.25s;
}

.rack svg.upside-down {
  rotate: 180deg;
}

/* The picture */

.stage {
  position: relative;
  container-type: inline-size;
  aspect-ratio: 100 / 64;
  overflow: hidden;
  border-radius: 14px;
  box-shadow: 0 6px 24px #27474d30;
}

.stage canvas {
  position: absolute;
  inset: 0;
  width: 100%;
  height: 100%;
}

#sink {
  touch-action: none;
  user-select: none;
}

#sink.can-grab { cursor: grab }
#sink.is-grabbing { cursor: grabbing }

.stage.paused {
  outline: 3px solid #e8863f;
}

/* It's on the cupboard under the sink, where no dish can be. */
.stage .sign {
  position: absolute;
  top: 94.5%;
  left: 29%;
  translate: -50% -50%;
  padding: 0.1em 0.9em;
  border-radius: 1em;
  background: #f4a261;
  color: #1c3338;
  font-size: clamp(0.75rem, 2.4cqw, 1.4rem);
  font-weight: 700;
  line-height: 1.3;
  letter-spacing: 0.06em;
  pointer-events: none;
}

.time-bar {
  display: flex;
  align-items: center;
  gap: 0.5rem 1rem;
}

.time-bar .pause {
  min-width: 6rem;
}

/* With nothing to wind back to, the thumb would go to the start of the slider, and Now is its end. */
.time-bar input[min="0"] {
  direction: rtl;
}

.time-bar .how-far {
  min-width: 8.5em;
  font-variant-numeric: tabular-nums;
}

.hint {
  margin: 0;
  color: var(--muted-foreground);
  text-align: center;
}

.taps {
  display: flex;
  flex-wrap: wrap;
  align-items: center;
  gap: 0.5rem 1.5rem;
}

.taps label,
.time-bar > label {
  display: flex;
  flex: 1 1 9rem;
  align-items: center;
  gap: 0.6rem;
}

.taps input,
.time-bar input {
  flex: 1;
  min-width: 0;
}

.taps button {
  min-width: 8rem;
}

/* The panels */

.panel {
  padding: 0.7rem 0.9rem;
  border: 1px solid var(--rule);
  border-radius: 14px;
  background: var(--panel);
}

.panel h2 {
  display: flex;
  align-items: baseline;
  justify-content: space-between;
  margin: 0 0 0.4rem;
  font-size: 1.1rem;
}

.chosen p {
  margin: 0;
}

.moves {
  display: grid;
  grid-template-columns: repeat(6, 1fr);
  gap: 0.3rem;
  margin-top: 0.5rem;
}

/* The last three share a row, so that the panels still fit a laptop's window. */
.moves button { grid-column: span 3 }
.moves button:nth-last-child(-n + 3) { grid-column: span 2 }

.checklist h2 small {
  color: var(--muted-foreground);
  font-size: 0.85rem;
  font-weight: 400;
  white-space: nowrap;
}

.checklist ul {
  display: grid;
  gap: 0.2rem;
  margin: 0;
  padding: 0;
  list-style: none;
}

.checklist li {
  display: grid;
  grid-template-columns: auto 1fr;
  align-items: center;
  column-gap: 0.55rem;
  margin: 0;
  font-size: 0.82rem;
  line-height: 1.2;
}

.checklist li svg {
  grid-row: span 2;
  width: 1.15rem;
  height: 1.15rem;
  color: light-dark(#b9a883, #6b7c81);
}

.checklist .done svg,
.checklist .done b,
.all-done {
  color: light-dark(#23794a, #7fd3a1);
}

.checklist .linked {
  margin: 0 0 0.4rem;
  color: var(--muted-foreground);
  font-size: 0.82rem;
  font-style: italic;
  line-height: 1.2;
}

.all-done {
  margin: 0.5rem 0 0;
  font-style: italic;
}

.place-sink { --color: #2f9cc9 }
.place-dishes { --color: #e8863f }
.place-falling { --color: #8fd8c8 }
.place-drain { --color: #71858b }

.shares {
  display: flex;
  height: 0.6rem;
  margin-bottom: 0.4rem;
  overflow: hidden;
  border-radius: 1rem;
  background: var(--rule);
}

.shares div {
  background: var(--color);
}

.ledger dl {
  display: block;
  margin: 0;
}

.ledger dl div {
  display: flex;
  align-items: baseline;
  justify-content: space-between;
}

.ledger dd {
  margin: 0;
  font-variant-numeric: tabular-nums;
}

.ledger dt::before {
  content: "";
  display: inline-block;
  width: 0.6em;
  height: 0.6em;
  margin-inline-end: 0.5em;
  border-radius: 50%;
  background: var(--color, transparent);
}

.ledger .total {
  margin-top: 0.2rem;
  padding-top: 0.2rem;
  border-top: 1px solid var(--rule);
  font-weight: 600;
}

.uncopied textarea {
  height: 8rem;
  word-break: break-all;
}

dialog.help {
  width: min(44rem, 94vw);
  max-width: none;
}

.help dl.shortcuts {
  display: block;
  columns: 12rem;
  column-gap: 2rem;
}

@media (max-width: 860px), (pointer: coarse) and (max-height: 480px) {
  main {
    grid-template-columns: minmax(0, 1fr);
    padding: 0.6rem;
  }

  main > header hgroup p,
  .scenes span {
    display: none;
  }

  .scenes {
    order: 1;
    width: 100%;
    margin: 0;
  }

  .scenes button,
  .taps button {
    flex: 1;
  }

  .time-bar {
    flex-wrap: wrap;
    justify-content: space-between;
    gap: 0.5rem 0.25rem;
  }

  .time-bar > label {
    order: -1;
    flex-basis: 100%;
  }

  .time-bar .how-far {
    text-align: center;
  }

  /* There's room for two lines, so that the controls don't jump when the hint changes. */
  .hint {
    min-height: 2lh;
  }

  .rack {
    grid-template-columns: repeat(6, 1fr);
    gap: 0;
    padding: 0.15rem;
  }

  .rack button {
    font-size: 0.75rem;
  }

  .rack label {
    grid-column: 1 / -1;
    justify-self: center;
    padding: 0.25rem;
  }
}

/* A phone that's held sideways. A finger on the rack or the picture drags dishes, so those are sized
   to fit the screen together, with room beside them in which to swipe. */
@media (pointer: coarse) and (orientation: landscape) and (max-width: 860px) and (max-height: 700px),
  (pointer: coarse) and (orientation: landscape) and (max-height: 480px) {
  main {
    --picture: calc((100svh - 7rem) * 100 / 64);
    grid-template-columns: min(var(--picture), 100% - 5rem);
    gap: 0.6rem;
  }

  @media (min-width: 640px) {
    main {
      grid-template-columns: min(var(--picture), 100% - 15.5rem) minmax(0, 19rem);
    }
  }

  .rack svg {
    width: min(100%, 3.2rem);
  }
}
