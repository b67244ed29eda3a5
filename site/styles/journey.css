/* Following a dish. */

.dish {
  cursor: pointer;
  pointer-events: auto;
  -webkit-tap-highlight-color: transparent;
}

/* A transparent halo would take the taps that were meant for the dishes behind it. */
.halo {
  fill: none;
  stroke-width: 2.5;
}

.dish:hover .halo,
.followed .halo {
  fill: #fff6d8;
  stroke: var(--red-ink);
}

.following .dish:not(.followed, :hover) {
  fill-opacity: 0.45;
}

:is(.following, .calling) #report .caption {
  visibility: hidden;
}

#tags > button {
  background: var(--gold);
  font-weight: 700;
}

/* The story mustn't go on to its answer behind the register. */
:root:has(:modal) {
  overflow: hidden;
  scrollbar-gutter: stable;
}

dialog.register {
  width: min(52rem, 100vw - 1.5rem);
  max-width: none;
}

#journey,
#call {
  position: fixed;
  z-index: 2;
  inset: 0 auto 0 1.5rem;
  display: flex;
  flex-direction: column;
  width: calc(var(--column) - 1.75rem);
  height: fit-content;
  max-height: calc(100dvh - 1.5rem);
  margin-block: auto;
  outline: 0;
}

.custody {
  display: grid;
  gap: 0.6rem;
  overflow-y: auto;
  overscroll-behavior: contain;
  font-size: 0.94em;
}

.custody ol {
  padding: 0;
  list-style: none;
}

.custody li {
  margin: 0;
}

.custody li button {
  display: grid;
  grid-template-columns: 3em 3.2em 1fr;
  align-items: baseline;
  gap: 0.3em;
  width: 100%;
  padding: 0.3rem 0.5rem;
  border-left: 4px solid #e2cba0;
  border-radius: 0;
  font: inherit;
  text-align: start;
}

.custody li button:is(:hover, [aria-current]) {
  background: #f3e2bb;
}

.custody li button[aria-current] {
  border-color: var(--red-ink);
}

.fate button {
  font: inherit;
  text-decoration: underline;
}

.custody time {
  color: var(--faded-ink);
  font: 0.82em var(--typewriter);
}

@media (orientation: portrait) {
  #journey,
  #call {
    inset: var(--stage-height) 0 0;
    width: auto;
    height: auto;
    margin: 0;
    padding-block: 0.7rem;
    border-radius: 0;
  }

  #journey h2 {
    font-size: 1.2em;
  }
}
