/* Calling at a door. The card stands where a journey's does. */

.answering .front-door,
.house-label {
  cursor: pointer;
  pointer-events: auto;
  -webkit-tap-highlight-color: transparent;
}

.front-door,
.house-label rect {
  fill: transparent;
}

@media (hover: hover) {
  .answering .front-door:hover,
  .house-label:hover rect {
    fill: rgb(255 246 216 / 0.22);
  }
}

#call-notes {
  display: grid;
  flex: auto;
  grid-template-columns: minmax(0, 1fr);
  grid-auto-rows: max-content;
  gap: 0.5rem;
  overflow-y: auto;
  overscroll-behavior: contain;
  font-size: 0.88em;
  line-height: 1.35;
  outline-color: #e2cba0;
  outline-offset: 4px;

  /* The paper scrolls over this shadow once there's no more to read. */
  background:
    linear-gradient(var(--paper) 0 0) bottom / 100% 0.8rem no-repeat local,
    linear-gradient(transparent, #d9bf8f) bottom / 100% 0.7rem no-repeat;
}

#call h3 {
  margin: 0.3rem 0 0;
  color: var(--red-ink);
  font: 700 0.72rem/1.4 var(--typewriter);
  letter-spacing: 0.1em;
  text-transform: uppercase;
}

#call .lines {
  font-size: 1em;
}

#call .tally,
#call .tally * {
  background: none;
}

#call .tally :is(th, td) {
  position: static;
  padding: 0.15rem 0.25rem;
}

#call .tally tbody :is(th, td) {
  font-size: inherit;
}

.parcels button {
  display: block;
  width: 100%;
  font: inherit;
  text-align: start;
  outline-offset: -2px;
}

.parcels button:hover {
  background: #f3e2bb;
}

.ways-on {
  display: grid;
  grid-template-columns: 1fr auto 1fr;
  gap: 0.3rem;
}

.ways-on .after {
  grid-column: 3;
}

.ways-on .primary {
  grid-column: 1 / -1;
}

dialog.doors {
  width: min(36rem, 100vw - 1.5rem);
  max-width: none;
}

.door-list {
  display: grid;
  grid-template-columns: repeat(auto-fill, minmax(9.5rem, 1fr));
  gap: 0.35rem;
}

.door-list button {
  padding-inline: 0.2rem;
}

@media (orientation: portrait), (max-height: 560px) {
  #call {
    gap: 0.4rem;
    padding: 0.7rem;
  }

  #call h2 {
    font-size: 1.2em;
  }

  .ways-on button {
    min-height: 0;
    height: auto;
    padding: 0.3rem;
    font-size: 0.85rem;
  }
}
