/* The paper street. */

#stage {
  position: fixed;
  inset: 0;
  user-select: none;
  will-change: transform;
}

#stage > svg {
  display: block;
  width: 100%;
  height: 100%;
}

/* The wide, fainter stroke softens the shadow's edge. */
.shadow {
  fill: rgb(30 14 40 / 0.22);
  stroke: rgb(30 14 40 / 0.07);
  stroke-width: 4;
  stroke-linejoin: round;
  transform: translate(-1.5px, 2.5px);
}

.shadow.behind {
  fill: rgb(30 14 40 / 0.1);
  stroke: rgb(30 14 40 / 0.05);
  stroke-width: 9;
  transform: translate(-3px, -2px);
}

.shadow.faint {
  fill: rgb(30 14 40 / 0.05);
  stroke: rgb(30 14 40 / 0.035);
  stroke-width: 6;
  transform: translate(-1px, -1px);
}

.door-number,
.street-sign {
  font: 700 26px var(--serif);
  text-anchor: middle;
  text-rendering: geometricPrecision;
  fill: var(--ink);
}

.street-sign {
  font-size: 21px;
  letter-spacing: 2px;
  fill: var(--paper);
}

.panes {
  fill: #47466f;
  transition: fill 0.8s;
}

.lantern-glass {
  fill: #c58a7a;
  transition: fill 0.8s;
}

.lit :is(.panes, .lantern-glass) {
  fill: #ffd873;
}

.glow {
  fill: #ffd873;
  fill-opacity: 0;
  transition: fill-opacity 0.8s;
}

.lit .glow {
  fill-opacity: 0.18;
}
