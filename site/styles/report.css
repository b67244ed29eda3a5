/* The captions. They scroll beside the street in a wide window, and beneath it in a tall one. */

/* A page of scrolling leaves out what's covered, and repeats a line or so of the page before. This
   also keeps a control that takes the focus in sight. */
:root {
  --covered: 0px;
  scroll-padding-block: calc(var(--covered) + 1rem) 1rem;
}

#report {
  position: relative;
  z-index: 1;
  width: var(--column);
  counter-reset: paragraph -1;
  pointer-events: none;
}

/* This is on while src/state/scrolling.stet puts the page back at the reader's place. The router
   keeps trying for its old offset until the page is long enough to reach it. */
main.returning {
  padding-bottom: 1000000px;
}

/* That offset may be at the answer, which mustn't show even for a frame. */
.returning #report {
  opacity: 0;
}

#report > section {
  display: grid;
  grid-template-columns: minmax(0, 1fr);
  align-content: center;
  box-sizing: border-box;
  min-height: 100svh;
  padding: 2rem 0.25rem 2rem clamp(0.75rem, 2.4vw, 3rem);
  counter-increment: paragraph;
}

.caption {
  position: relative;
  display: grid;
  grid-template-columns: minmax(0, 1fr);
  gap: 0.8rem;
  padding: 1.5rem;
  border-radius: 2px 5px 3px 6px;
  background: var(--paper);
  color: var(--ink);
  font: clamp(1.02rem, 1.3vw, 1.25rem) / 1.45 var(--serif);
  box-shadow: -4px 5px 0 #e2cba0, var(--lift);
  pointer-events: auto;
}

.caption :is(h1, h2, p, ul, ol) {
  margin: 0;
}

.caption h1 {
  font-size: clamp(2.6rem, min(4.9vw, 17svh), 4.7rem);
  line-height: 0.95;
  letter-spacing: -0.025em;
}

.caption h1 i {
  display: block;
  color: var(--red-ink);
  font-size: 0.6em;
  font-weight: 400;
  line-height: 1.3;
}

.caption h2 {
  font-size: 1.55em;
  line-height: 1.1;
}

.caption .kicker,
section .caption > h2:first-child::before {
  color: var(--red-ink);
  font: 700 0.72rem/1.4 var(--typewriter);
  letter-spacing: 0.1em;
  text-transform: uppercase;
}

section .caption > h2:first-child::before {
  content: "Paragraph " counter(paragraph);
  display: block;
  margin-bottom: 0.8rem;
}

.caption .standfirst {
  font-size: 1.08em;
}

.caption .aside {
  padding-top: 0.8rem;
  border-top: 1px dashed #c4ad88;
  color: var(--faded-ink);
  font: 0.82rem/1.4 var(--typewriter);
}

.totals {
  padding: 0;
  list-style: none;
}

.totals li {
  display: flex;
  justify-content: space-between;
  gap: 0.5rem;
  padding: 0.3rem 0;
  border-bottom: 1px solid #e2cba0;
}

.habits {
  display: flex;
  flex-wrap: wrap;
  justify-content: space-between;
  gap: 0.2rem 0.6rem;
  padding: 0.4rem 0;
  border-block: 1px solid #e2cba0;
  font-size: 0.9em;
}

.choices {
  display: grid;
  grid-template-columns: 1fr 1fr;
  gap: 0.35rem;
}

.choices button {
  height: auto;
  padding: 0.4rem 0.2rem;
  font-size: 0.9rem;
  white-space: normal;
}

.choices [aria-pressed="true"] {
  background: var(--red-ink);
  color: var(--paper);
}

.caption details {
  font-size: 0.92em;
}

.lines {
  padding: 0;
  font-size: 0.94em;
  list-style: none;
}

.lines li {
  margin: 0;
  padding: 0.3rem 0;
  border-top: 1px solid #e2cba0;
}

.next-case {
  display: grid;
  grid-template-columns: minmax(0, 1fr) auto;
  align-items: end;
  gap: 0.6rem;
}

.next-case button {
  align-self: end;
}

.unbroken {
  white-space: nowrap;
}

.verdict,
.totals b {
  color: var(--red-ink);
}

@media (orientation: portrait) {
  :root {
    --covered: var(--stage-height);
  }

  #report {
    width: auto;
    padding-top: var(--stage-height);
  }

  #report > section {
    min-height: 60svh;
    max-width: 36rem;
    margin-inline: auto;
    padding: 3rem 0.75rem 3rem 0.9rem;
  }

  #report > section:first-child {
    min-height: calc(100svh - var(--stage-height));
    padding-block: 0.75rem;
  }

  .caption {
    gap: 0.6rem;
    padding: 1.1rem;
  }

  .caption h1 {
    font-size: min(7.2vw, 2.6rem);
  }

  .caption h1 i {
    display: inline;
    font-size: 0.75em;
  }

  .caption .kicker {
    letter-spacing: 0;
  }
}
