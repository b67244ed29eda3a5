/* Calling at a door: tapping it, and what's on its card. */

.answering .front-door,
.house-label {
  cursor: pointer;
  pointer-events: auto;
  -webkit-tap-highlight-color: transparent;
}

.front-door,
.house-label rect {
  fill: transparent;
}

@media (hover: hover) {
  .answering .front-door:hover,
  .house-label:hover rect {
    fill: rgb(255 246 216 / 0.22);
  }
}

.scrolling {
  display: grid;
  flex: auto;
  grid-template-columns: minmax(0, 1fr);
  grid-auto-rows: max-content;
  gap: 0.5rem;
  overflow-y: auto;
  overscroll-behavior: contain;
  outline-color: #e2cba0;
  outline-offset: 4px;

  /* The paper scrolls over this shadow once there's no more to read. */
  background:
    linear-gradient(var(--paper) 0 0) bottom / 100% 0.8rem no-repeat local,
    linear-gradient(transparent, #d9bf8f) bottom / 100% 0.7rem no-repeat;
}

#call-notes {
  font-size: 0.88em;
  line-height: 1.35;
}

#call h3 {
  margin: 0.3rem 0 0;
  color: var(--red-ink);
  font: 700 0.72rem/1.4 var(--typewriter);
  letter-spacing: 0.1em;
  text-transform: uppercase;
}

#call .lines {
  font-size: 1em;
}

/* A table's own margins reach outside it, which would make the list scroll sideways. */
.scrolling .tally {
  margin-inline: 0;
  padding-inline: 0;
}

.scrolling .tally,
.scrolling .tally * {
  background: none;
}

.scrolling .tally :is(th, td) {
  background: none;
  position: static;
  padding: 0.15rem 0.25rem;
}

.scrolling .tally tbody :is(th, td) {
  vertical-align: baseline;
  white-space: normal;
  font-size: inherit;
}

.parcels button {
  display: block;
  width: 100%;
  font: inherit;
  text-align: start;
  outline-offset: -2px;
}

.parcels button:hover {
  background: #f3e2bb;
}

.ways-on {
  display: grid;
  grid-template-columns: repeat(3, 1fr);
  gap: 0.3rem;
}

.ways-on > button {
  padding-inline: 0.2rem;
}

.ways-on .to-notebook {
  grid-column: 2;
}

.ways-on .after {
  grid-column: 3;
}

.ways-on .primary {
  grid-column: 1 / -1;
}

@media (orientation: portrait), (max-height: max(560px, 35rem)) {
  #call {
    gap: 0.4rem;
    padding: 0.7rem;
  }

  #call h2 {
    font-size: 1.2em;
  }

  .ways-on > button {
    min-height: 0;
    height: auto;
    padding: 0.3rem;
    font-size: 0.85rem;
  }
}
