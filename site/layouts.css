/* All that depends on the screen. Each screen gets just one of three layouts:

     Wide       It's over 54rem wide and at least 36rem high, as a monitor is.
     Upright    It's smaller, and either upright or under 35rem wide.
     Sideways   It's smaller, and neither.

   What two layouts share comes before both, and no layout undoes another. A block that's nested in
   a layout refines it, and wins. The other sheets come after this one, so they leave its properties
   unset, or use a less specific selector. */

/* In every layout, the piece's picker has a row of its own below the buttons, unless the screen is large. */

@media (width <= 70rem) or (height < 36rem) {
  .tools { flex-wrap: wrap; justify-content: space-between; gap: 0.25rem 0; padding-block: 0.25rem; font-size: 0.875rem }
  .picker { flex-basis: 100%; order: 1 }
  .hang { width: 4.8rem }
}

/* Wide. The window fills the left, and all else is in a column on the right. */

@media (width > 54rem) and (height >= 36rem) {
  main {
    --title-size: 1.15rem;
    --score-size: 1.6rem;
    height: 100dvh;
    min-height: 36rem;
    grid-template:
      "room header" auto
      "room sketch" auto
      "room advice" auto
      "room spots" minmax(0, 1fr)
      / minmax(0, 1fr) clamp(23rem, 31vw, 30rem);
  }

  main dialog { width: min(38rem, 100vw - 1.5rem) }
  main > header { padding: 0.6rem 0.75rem 0.6rem 1.25rem }
  h1 { font-size: 1.3rem }
  .room { grid-area: room; display: grid; grid-template: "scene" minmax(0, 1fr) "tools" auto / minmax(0, 1fr); height: 100dvh }
  .sketch { width: clamp(14.5rem, 100dvh - 36.75rem, 84%); margin: 0.4rem 0 0.8rem; padding: 0.5rem }

  /* The sketch is taped to the wall. */
  .sketch::before {
    content: "";
    position: absolute;
    inset: -0.55rem 36% auto;
    height: 1.1rem;
    background: rgb(205 183 135 / 0.6);
    rotate: -3deg;
  }

  /* Each line of advice has its button beside it. */
  .guidance { padding-inline: 1.25rem }
  .advice { align-content: start; column-gap: 0.6rem; height: 8em }
  .advice p { flex-basis: 51% }
  #advice { min-height: 4.8em }

  .drafting { grid-template-columns: minmax(0, 1fr) auto; gap: 0.5rem; padding-inline: 1.25rem }
  .tools { padding-inline: 0.75rem }
  .spots { padding: 0 1rem 0.5rem }

  /* Large. The tools share one row. */
  @media (width > 70rem) {
    .tools { gap: 0.25rem 1rem; padding-block: 0.5rem }
    .picker { flex-basis: 0% }
    .hang { width: 5.6rem }
  }
}

/* What the upright and sideways layouts share. */

@media (width <= 54rem) or (height < 36rem) {
  main { --title-size: 0.9rem; --score-size: 1.2rem }
  .room { display: contents }
  .sketch { align-self: start; padding: 0.1rem }

  /* Both lines of advice come first, and their buttons share a row below. */
  .guidance { padding-inline: 0.75rem; font-size: 0.8rem }
  .advice { align-content: space-between; column-gap: 0.3rem; padding-block: 0.3rem 0.2rem }
  .advice p { flex-basis: 100% }
  .advice button:not(.icon, .primary) { order: 1; flex: 1; min-width: 2.8rem; max-width: max-content; padding: 0 0.4rem; white-space: normal; line-height: 1.1 }

  .drafting { padding-inline: 0.75rem }
  .drafting p { font-size: 0.8rem }
  .spots { padding: 0.5rem 0.75rem }
  .toasts { width: var(--sketch-width); padding: 0.4rem; font-size: 0.8rem }

  /* Upright. The sketch and the advice sit above the window, so that all three show at once. A
     finger on the window can't scroll the page, so the window never fills the screen. */

  @media (orientation: portrait) or (width < 35rem) {
    main {
      --sketch-width: min(42vw, 13rem);
      min-height: 100dvh;
      grid-template:
        "header header" auto
        "sketch advice" auto
        "scene scene" clamp(min(21rem, 100svh - 3rem), 100svh - 20.7rem, 148vw)
        "tools tools" auto
        "spots spots" 1fr
        / min(42%, 13rem) minmax(0, 1fr);
    }

    main dialog { width: min(38rem, 100vw - 1.5rem) }
    main > header { padding: 0.2rem 0.4rem 0.2rem 0.75rem }
    h1 { font-size: 1.15rem }
    .sketch { margin: 0.2rem 0 0.5rem 0.75rem }
    .sketch small { display: none }
    .advice { height: 9rem }
    .drafting { grid-template-columns: minmax(0, 1fr); gap: 0.3rem }
    .drafting button { justify-self: start }
    .tools { padding-inline: 0.75rem }

    /* Messages go over the sketch, where there's no button to cover. A dialog leaves no room beside
       it, and hides the hoop that a hint is about. */
    .toasts { --toasts-inset: 0 auto auto 0 }
    .toast { gap: 0.2rem; padding: 0.3rem 0.3rem 0.3rem 0.5rem }
    main:has(dialog[open]) .toast[data-kind="info"] { display: none }

    /* Narrow. Only some figures would fit on one line, and the window would jump as they changed. */
    @media (width <= 22rem) {
      .score { flex-direction: column }
      .advice { height: 10rem }
    }
  }

  /* Sideways. The window stands between the sketch and the buttons. */

  @media (orientation: landscape) and (width >= 35rem) {
    main {
      --side-width: 17rem;
      --sketch-width: calc((100vw - var(--side-width)) * 0.42);
      grid-template:
        "sketch scene header" auto
        "sketch scene advice" 1fr
        "sketch scene tools" auto
        "spots spots spots" auto
        / var(--sketch-width) minmax(0, 1fr) var(--side-width);
    }

    main dialog { width: min(38rem, 100vw - var(--sketch-width) - 0.5rem); margin-right: 0.5rem }
    main > header { padding: 0.2rem 0.2rem 0.2rem 0.75rem }
    h1 { font-size: 0.95rem }
    .scene { height: 100svh }
    .sketch { width: min(100% - 1rem, 100svh - 7.5rem); margin: 0.5rem 0 0 }
    .advice { height: 8rem }
    .drafting { grid-template-columns: minmax(0, 1fr) auto; gap: 0.3rem }
    .tools { padding-inline: 0.4rem }
    .tools .wide-only { display: none }

    /* Messages go below the sketch, where there's no button to cover, even in a dialog. */
    .toasts { --toasts-inset: auto auto 0 0 }
    .toast button { min-width: 40px; min-height: 40px }

    /* With a mouse. A touch screen's controls are larger already. */
    @media not (pointer: coarse) {
      main :is(header, .guidance, .drafting, .tools) :is(button, select, input) { min-width: 40px; min-height: 40px }
    }

    /* Roomy. This is a window that's too low for the wide layout. */
    @media (width > 54rem) {
      .drafting { gap: 0.5rem }
    }

    /* Cramped. Below a narrow or a short sketch, there's only room for the latest message. */
    @media (width < 48rem) or (height < 22.5rem) {
      .toast { gap: 0.1rem; padding: 0.3rem 0.1rem 0.3rem 0.4rem }
      .toast ~ .toast { display: none }
    }

    /* Short. A browser's bars can leave only 280px, of which four rows of buttons take 160. So the
       tools' buttons share one row. */
    @media (height < 22.5rem) {
      main { --side-width: clamp(18rem, 45vw, 20rem) }
      main :is(header, .guidance, .drafting, .tools) :is(button, select, input) { height: 40px; min-height: 40px }
      main :is(header, .guidance, .tools) button.icon { width: 40px; min-width: 40px }
      main > header { padding-block: 0 }
      .sketch { width: min(100% - 1rem, 100svh - 8.5rem) }
      .sketch small { font-size: 0.75rem }
      .advice { height: 7.75rem }
      .tools { row-gap: 0.1rem; padding: 0.1rem 0.2rem; font-size: 0.8rem }
      .tools > div:not(.picker) { gap: 0 }
      .tools #turn { width: 1.7rem }
      .tools .hang { width: 3.3rem; padding-inline: 0.3rem; white-space: normal; line-height: 1.1 }
    }
  }
}
