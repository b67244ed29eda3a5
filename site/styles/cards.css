/* Where a call's card or a journey's stands, in place of the captions. small.css has its place in a
   small window. */

:is(.following, .calling) #report .caption {
  visibility: hidden;
}

#journey,
#call {
  position: fixed;
  z-index: 2;
  inset: 0 auto 0 1.5rem;
  display: flex;
  flex-direction: column;
  width: calc(var(--column) - 1.75rem);
  height: fit-content;
  max-height: calc(100dvh - 1.5rem);
  margin-block: auto;
  outline: 0;
}

@media (orientation: portrait) {
  #journey,
  #call {
    inset: var(--stage-height) 0 0;
    width: auto;
    height: auto;
    margin: 0;
    padding-block: 0.7rem;
    border-radius: 0;
  }
}
