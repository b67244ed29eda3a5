/* Following a dish: tapping it, and the list of stops on its card. */

.dish {
  cursor: pointer;
  pointer-events: auto;
  -webkit-tap-highlight-color: transparent;
}

/* A transparent halo would take the taps that were meant for the dishes behind it. */
.halo {
  fill: none;
  stroke-width: 2.5;
}

.dish:hover .halo,
.followed .halo {
  fill: #fff6d8;
  stroke: var(--red-ink);
}

.following .dish:not(.followed, :hover) {
  fill-opacity: 0.45;
}

.custody {
  display: grid;
  gap: 0.6rem;
  overflow-y: auto;
  overscroll-behavior: contain;
  font-size: 0.94em;
}

.custody ol {
  padding: 0;
  list-style: none;
}

.custody li {
  margin: 0;
}

.custody li button {
  display: grid;
  grid-template-columns: 3em 3.2em 1fr;
  align-items: baseline;
  gap: 0.3em;
  width: 100%;
  padding: 0.3rem 0.5rem;
  border-left: 4px solid #e2cba0;
  border-radius: 0;
  font: inherit;
  text-align: start;
}

.custody li button:is(:hover, [aria-current]) {
  background: #f3e2bb;
}

.custody li button[aria-current] {
  border-color: var(--red-ink);
}

.fate button {
  font: inherit;
  text-decoration: underline;
}

.custody time {
  color: var(--faded-ink);
  font: 0.82em var(--typewriter);
}

@media (orientation: portrait) {
  #journey h2 {
    font-size: 1.2em;
  }
}
