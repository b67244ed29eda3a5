/* The charts in the sky, and the tables that go with them. */

#exhibit {
  position: absolute;
  inset: 0;
  margin: 0;
  pointer-events: none;
  will-change: opacity;
}

#exhibit > svg {
  display: block;
  width: 100%;
  height: 100%;
  font-family: var(--serif);
  text-anchor: middle;
  fill: var(--paper);
}

/* src/exhibits/key_room.stet has the room that a chart leaves for this, in each size of type. */
#exhibit figcaption {
  position: absolute;
  inset: 2.9rem 1rem auto calc(var(--column) + 3.6vw);
  display: flex;
  flex-wrap: wrap;
  align-items: center;
  gap: 0 1em;
  container-type: inline-size;
  color: #e5dcf2;
  font: 1rem/1.3 var(--serif);
}

/* The chart leaves room for one line of this. */
#exhibit figcaption b {
  width: 100%;
  color: var(--paper);
  font-size: min(1.55em, 5.6cqw);
}

.figure {
  font-weight: 700;
}

.declared .figure {
  fill: #a9cfe9;
  font-weight: 400;
}

.surname {
  fill: #cfc5e6;
  font-size: 0.9em;
}

.date {
  stroke: rgb(40 16 30 / 0.6);
  stroke-width: 0.7;
}

/* A tap between two dates still counts. */
.bar .room {
  fill: transparent;
}

.bar .dish:hover {
  filter: brightness(1.25);
}

.rule {
  stroke: rgb(251 243 224 / 0.22);
  stroke-dasharray: 2 5;
}

.hour {
  fill: #cfc5e6;
  font-size: 0.9em;
  text-anchor: start;
}

.ribbon {
  stroke: rgb(24 14 50 / 0.4);
  stroke-width: 1.6;
  stroke-linejoin: round;
  paint-order: stroke;
}

.knot {
  fill: var(--paper);
  stroke: var(--night);
}

.query {
  fill: var(--ink);
  font-weight: 700;
}

.declared-kites {
  transition: opacity 0.6s;
}

.declared-kites.faded {
  opacity: 0.22;
}

.traced .kite > :is(.ribbon, .knot) {
  fill-opacity: 0.3;
  stroke-opacity: 0.3;
}

.kite:hover .ribbon {
  stroke: var(--paper);
  stroke-width: 1.5;
}

.brass {
  fill: #d9a05b;
}

.beacon {
  fill: rgb(255 216 115 / 0.24);
}

.string {
  stroke: rgb(251 243 224 / 0.45);
}

.tag:not(.cleared) {
  cursor: pointer;
  pointer-events: auto;
}

.tag:hover .stock {
  fill: #fff;
}

.tag.named .stock {
  fill: #ffe9a8;
}

.tag.named .shadow {
  stroke: #f4705c;
  stroke-width: 8;
  transform: none;
}

.tag.cleared .face {
  opacity: 0.3;
}

.specimen {
  display: inline-flex;
  align-items: center;
  gap: 0.3em;
  vertical-align: middle;
  white-space: nowrap;
}

.specimen svg {
  width: 1.4em;
  height: 1.4em;
}

.tally :is(th, td) {
  height: auto;
  min-width: 0;
  background: var(--paper);
  padding: 0.3rem 0.25rem;
  font-size: 0.95rem;
}

.tally thead th {
  font-size: 0.8rem;
  vertical-align: bottom;
  white-space: normal;
}

@media (prefers-reduced-motion: no-preference) {
  .item {
    animation: land 0.25s ease-in backwards;
  }

  .bar .figure {
    animation: land 0.25s 0.7s backwards;
  }
}

@keyframes land {
  from {
    visibility: hidden;
    translate: 0 -26px;
  }
}

/* The 560 must match full_size_key_from in src/exhibits/key_room.stet, and the 700 has to be more
   than its widest_phone. */
@media (max-width: max(700px, 43.75rem)), (max-height: max(560px, 35rem)) {
  #exhibit figcaption {
    top: 2.5rem;
    gap: 0 0.6em;
    font-size: 0.72rem;
    line-height: 1.15;
  }

  #exhibit figcaption b {
    font-size: 1.35em;
  }
}

@media (orientation: portrait) {
  #exhibit figcaption {
    left: 0.9rem;
  }
}
