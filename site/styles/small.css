/* A small, wide window has no room for a caption beside its picture, so the two take turns. */

@media (orientation: landscape) and ((width < max(568px, 35.5rem)) or (height < max(300px, 18.75rem))) {
  :root {
    --header: 1.5rem;
    --covered: var(--header);
  }

  #tags {
    inset: 0 0 auto;
    align-items: center;
    height: var(--header);
    padding-inline: 0.2rem;
    background: var(--night);
  }

  #tags > :is(p, button) {
    min-height: 1.2rem;
    padding-block: 0;
  }

  #tags > #clock {
    margin-right: auto;
  }

  #report {
    width: auto;
  }

  /* The picture comes first, and has about a window of scrolling with the camera at rest. */
  #report > section {
    max-width: 36rem;
    margin-inline: auto;
    padding: 220svh 0.75rem 0;
  }

  /* On the walk, the street goes by between one caption and the next. */
  #report > .on-foot {
    padding-block: 60svh;
  }

  #report > #scene-title {
    padding-top: calc(var(--header) + 0.5rem);
  }

  /* Nobody else is stamped until the choices have left the window. */
  #report > #scene-invitation {
    padding-bottom: 50svh;
  }

  #report > section:last-child {
    padding-bottom: 0.75rem;
  }

  .caption {
    gap: 0.5rem;
    padding: 0.75rem;
    font-size: 1rem;
    line-height: 1.3;
  }

  .caption h1 {
    font-size: 1.8rem;
  }

  .caption h1 i {
    display: inline;
    font-size: 0.75em;
  }

  /* src/exhibits/key_room.stet leaves room for two lines of this. */
  #exhibit figcaption {
    inset: calc(var(--header) + 0.2rem) 0.5rem auto;
    justify-content: center;
  }

  #exhibit figcaption b {
    width: auto;
    font-size: 1.2em;
  }

  /* The camera keeps the dish, or the cook, to the right of this. So its width must match
     card_share and widest_card in src/story/camera.stet. */
  #journey,
  #call {
    inset: var(--header) auto 0 0;
    gap: 0.3rem;
    width: min(60%, max(320px, 20rem));
    height: auto;
    margin: 0;
    padding: 0.5rem;
    border-radius: 0;
    font-size: 0.9rem;
  }

  :is(#journey, #call) h2 {
    font-size: 1.05em;
  }

  #journey .row {
    gap: 0.3rem;
  }

  #journey .row button {
    min-height: 0;
    height: auto;
    padding: 0.25rem 0.5rem;
    font-size: 0.85rem;
  }
}
