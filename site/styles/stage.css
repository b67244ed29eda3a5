/* The paper street. */

#stage {
  position: fixed;
  inset: 0;
  user-select: none;
}

/* Each sheet is painted by itself, so a dish can move without the street being painted again. */
#stage > svg {
  position: absolute;
  will-change: transform;
  width: 100%;
  height: 100%;
}

/* The grain of the paper lies over everything. */
#stage::after {
  content: "";
  position: absolute;
  inset: 0;
  background: url(./grain.svg);
  pointer-events: none;
  will-change: transform;
}

/* Only the dishes and the doors take a tap, even where a ribbon or a shadow lies over one. */
#stage > svg {
  pointer-events: none;
}

/* The wide, fainter stroke softens the shadow's edge. */
.shadow {
  fill: rgb(30 14 40 / 0.22);
  stroke: rgb(30 14 40 / 0.07);
  stroke-width: 4;
  stroke-linejoin: round;
  transform: translate(-1.5px, 2.5px);
}

.shadow.behind {
  fill: rgb(30 14 40 / 0.1);
  stroke: rgb(30 14 40 / 0.05);
  stroke-width: 9;
  transform: translate(-3px, -2px);
}

.shadow.faint {
  fill: rgb(30 14 40 / 0.05);
  stroke: rgb(30 14 40 / 0.035);
  stroke-width: 6;
  transform: translate(-1px, -1px);
}

.door-number,
.street-sign {
  font: 700 26px var(--serif);
  text-anchor: middle;
  text-rendering: geometricPrecision;
  fill: var(--ink);
}

.street-sign {
  font-size: 21px;
  letter-spacing: 2px;
  fill: var(--paper);
}

.panes {
  fill: #47466f;
  transition: fill 0.8s;
}

.lantern-glass {
  fill: #c58a7a;
  transition: fill 0.8s;
}

.lit :is(.panes, .lantern-glass) {
  fill: #ffd873;
}

.glow {
  fill: #ffd873;
  fill-opacity: 0;
  transition: fill-opacity 0.8s;
}

.lit .glow {
  fill-opacity: 0.18;
}

#tags {
  position: fixed;
  z-index: 3;
  inset: 0.75rem 0.75rem auto auto;
  display: flex;
  gap: 0.5rem;
  max-width: calc(100vw - var(--column) - 0.75rem);
}

/* Where the three won't fit in a row, their words take a second line. */
#tags > :is(p, button) {
  flex: 0 1 auto;
  align-content: center;
  min-height: 0;
  height: auto;
  margin: 0;
  padding: 0.45rem 0.7rem;
  border: 0;
  border-radius: 2px;
  background: var(--paper);
  color: var(--ink);
  font: 0.8rem/1.2 var(--typewriter);
  white-space: normal;
  box-shadow: -1px 2px 3px rgb(30 14 40 / 0.3);
}

#tags > button {
  background: var(--gold);
  font-weight: 700;
}

@media (orientation: portrait) {
  #stage {
    z-index: 2;
    height: var(--stage-height);
    box-shadow: 0 4px 12px rgb(10 5 20 / 0.5);
  }

  #tags {
    inset: 0.4rem 0.4rem auto;
    gap: 0.2rem;
    max-width: none;
  }

  #tags > #clock {
    margin-right: auto;
  }
}

/* Beside the report, the tags have only the street's width. */
@media (orientation: landscape) and ((max-width: max(800px, 50rem)) or (max-height: max(560px, 35rem))) {
  #tags {
    inset: 0.4rem 0.4rem auto var(--column);
    justify-content: end;
    gap: 0.2rem;
    max-width: none;
  }
}

@media (orientation: portrait), (max-width: max(800px, 50rem)), (max-height: max(560px, 35rem)) {
  #tags > :is(p, button) {
    min-height: 1.6rem;
    padding: 0.1rem 0.4rem;
    font-size: 0.68rem;
    line-height: 1;
  }
}

.arm {
  fill: none;
  stroke-width: 11;
  stroke-linecap: round;
}

.shutter {
  transform-box: fill-box;
  transform-origin: left;
}

.shutter.right {
  transform-origin: right;
}

.shutter.open {
  scale: -0.7 1;
}

.offstage {
  fill: rgb(18 12 48 / 0.45);
}

.steam {
  fill: none;
  stroke: #fff;
  stroke-opacity: 0.75;
  stroke-width: 4;
  stroke-linecap: round;
}

.stamp,
.speech {
  text-anchor: middle;
  text-rendering: geometricPrecision;
}

.stamp {
  fill: var(--paper);
  rotate: -8deg;
}

.stamp .border {
  stroke: var(--red-ink);
  stroke-width: 1.4;
}

.stamp text {
  fill: var(--red-ink);
  font: 700 13px var(--typewriter);
}

.speech text {
  fill: var(--ink);
  font: italic 21px var(--serif);
}

@media (prefers-reduced-motion: no-preference) {
  .shutter {
    transition: scale 0.7s 0.3s;
  }

  .stamp {
    animation: thump 0.2s ease-in backwards;
  }

  .offstage {
    animation: appear 0.8s 0.2s backwards;
  }

  .steam {
    animation: waft 2.7s linear infinite;
  }

  .speech {
    animation: pile-up 0.25s 0.9s backwards;
  }

  .tubs {
    animation: pile-up 0.6s ease-out;
  }
}

@keyframes appear {
  from {
    fill-opacity: 0;
  }
}

@keyframes waft {
  from {
    opacity: 0;
    translate: 0 10px;
  }

  40% {
    opacity: 0.8;
  }

  to {
    opacity: 0;
    translate: 0 -20px;
  }
}

@keyframes thump {
  from {
    opacity: 0;
    scale: 2.2;
  }
}

@keyframes pile-up {
  from {
    scale: 1 0;
  }
}
