@import "stet/look";

@palette { color: #1f7078; gray: warm }

:root {
  --font-heading: "Iowan Old Style", "Palatino Linotype", Palatino, Georgia, "Liberation Serif", serif;
  --paper: #f5efe2;
  --ink: #26383d;
}

body, main { background: var(--paper); color: var(--ink) }

main {
  display: grid;
  height: 100dvh;
  min-height: 36rem;
  grid-template:
    "room header" auto
    "room sketch" auto
    "room advice" auto
    "room spots" minmax(0, 1fr)
    / minmax(0, 1fr) clamp(23rem, 31vw, 30rem);
}

main button:not(.ghost, .primary, .danger, .plain, th *) { background: #fffdf7; box-shadow: inset 0 0 0 1px #bdb29b }

main dialog { width: min(38rem, 100vw - 1.5rem); max-width: none; background: var(--paper); color: var(--ink); overflow-wrap: break-word }
main dialog h2 { font: 600 1.4rem var(--font-heading) }

main > header { grid-area: header; display: flex; align-items: center; padding: 0.6rem 0.75rem 0.6rem 1.25rem }
h1 { flex: 1; margin: 0; font-size: 1.3rem; line-height: 1.1 }

/* The window */

.room { grid-area: room; display: grid; grid-template: "scene" minmax(0, 1fr) "tools" auto / minmax(0, 1fr); height: 100dvh }
.scene { grid-area: scene; position: relative; background: #3a322e }
#window { position: absolute; inset: 0; width: 100%; height: 100%; touch-action: none; user-select: none }
#window.can-grab { cursor: grab }
#window.grabbing { cursor: grabbing }

/* The sketch, which is taped to the wall */

.sketch {
  grid-area: sketch;
  justify-self: center;
  position: relative;
  width: clamp(14.5rem, 100dvh - 36.75rem, 84%);
  margin: 0.4rem 0 0.8rem;
  padding: 0.5rem;
  background: #fffefb;
  box-shadow: 0 1px 2px rgb(60 45 20 / 0.2), 0 6px 16px rgb(60 45 20 / 0.12);
  text-align: center;
}

.sketch::before {
  content: "";
  position: absolute;
  inset: -0.55rem 36% auto;
  height: 1.1rem;
  background: rgb(205 183 135 / 0.6);
  rotate: -3deg;
}

.sketch figcaption { display: flex; flex-wrap: wrap; justify-content: space-around; align-items: baseline; gap: 0 0.5rem; margin: 0 }
.sketch h2 { margin: 0; font: italic 1.15rem var(--font-heading); white-space: pre-wrap; overflow-wrap: anywhere }
.painting { display: block; width: 100%; height: auto }

/* The spots */

.spots { grid-area: spots; overflow-y: auto; padding: 0 1rem 0.5rem }
.spots table { width: 100%; min-width: 0 !important; table-layout: auto; font-size: 0.8rem }
.spots :is(tr, th) { --row-background: var(--paper); background: var(--paper) }
.spots :is(td, th) { height: auto; padding: 0.06rem 0.25rem; white-space: nowrap }
.spots small { color: var(--muted-foreground) }

.spot-number {
  display: inline-block;
  width: 1.15rem;
  border-radius: 50%;
  background: var(--ink);
  color: white;
  font-size: 0.65rem;
  line-height: 1.15rem;
  text-align: center;
}

.spot-number.matched { background: #23804f }
.spots tr:has(.matched) { --row-background: #e2ecd8; background: #e2ecd8 }

/* On a phone, the sketch and the advice sit above the window, so that all three show at once.
   A finger on the window can't scroll the page, so the window never fills the screen. Messages
   go over the sketch, where there's no button to cover. */

@media (max-width: 54rem) {
  main {
    --sketch-width: min(42vw, 13rem);
    height: auto;
    min-height: 100dvh;
    grid-template:
      "header header" auto
      "sketch advice" auto
      "scene scene" clamp(min(21rem, 100svh - 3rem), 100svh - 20.7rem, 148vw)
      "tools tools" auto
      "spots spots" 1fr
      / min(42%, 13rem) minmax(0, 1fr);
  }

  .room { display: contents }
  main > header { padding: 0.2rem 0.4rem 0.2rem 0.75rem }
  h1 { font-size: 1.15rem }
  .sketch { width: auto; align-self: start; margin: 0.2rem 0 0.5rem 0.75rem; padding: 0.1rem }
  .sketch::before, .sketch small { display: none }
  .sketch h2 { font-size: 0.9rem }
  .spots { padding: 0.5rem 0.75rem }
  .toasts { --toasts-inset: 0 auto auto 0; width: var(--sketch-width); padding: 0.4rem; font-size: 0.8rem }
}

/* Upright, a dialog leaves no room beside it, and hides the hoop that a hint is about. */

@media (max-width: 54rem) and (orientation: portrait), (width < 35rem) {
  main:has(dialog[open]) .toast[data-kind="info"] { display: none }
  .toast { gap: 0.2rem; padding: 0.3rem 0.3rem 0.3rem 0.5rem }
}

/* On a sideways screen that's too small for the first layout, the window stands between the
   sketch and the buttons. Messages go below the sketch, where there's no button to cover, even
   in a dialog. */

@media (orientation: landscape) and (min-width: 35rem) and ((max-width: 54rem) or (height < 36rem)) {
  main {
    --side-width: 17rem;
    --sketch-width: calc((100vw - var(--side-width)) * 0.42);
    height: auto;
    min-height: 0;
    grid-template:
      "sketch scene header" auto
      "sketch scene advice" 1fr
      "sketch scene tools" auto
      "spots spots spots" auto
      / var(--sketch-width) minmax(0, 1fr) var(--side-width);
  }

  .room { display: contents }
  main > header { padding: 0.2rem 0.2rem 0.2rem 0.75rem }
  main dialog { width: min(38rem, 100vw - var(--sketch-width) - 0.5rem); margin-right: 0.5rem }
  h1 { font-size: 0.95rem }
  .scene { height: 100svh }
  .sketch { width: min(100% - 1rem, 100svh - 7.5rem); align-self: start; margin: 0.5rem 0 0; padding: 0.1rem }
  .sketch::before { display: none }
  .sketch small { display: inline }
  .sketch h2 { font-size: 0.9rem }
  .spots { padding: 0.5rem 0.75rem }
  .toasts { --toasts-inset: auto auto 0 0; width: var(--sketch-width); padding: 0.4rem; font-size: 0.8rem }
  .toast button { min-width: 40px; min-height: 40px }

  /* A touch screen's controls are larger already. */
  @media not (pointer: coarse) {
    main :is(header, .guidance, .drafting, .tools) :is(button, select, input) { min-width: 40px; min-height: 40px }
  }
}

/* Below a narrow or a short sketch, there's only room for the latest message. */

@media (orientation: landscape) and (min-width: 35rem) and ((width < 48rem) or (height < 22.5rem)) {
  .toast { gap: 0.1rem; padding: 0.3rem 0.1rem 0.3rem 0.4rem }
  .toast ~ .toast { display: none }
}

/* A browser's bars can leave only 280px, of which four rows of buttons take 160. */

@media (min-width: 35rem) and (height < 22.5rem) {
  main { --side-width: clamp(18rem, 45vw, 20rem) }
  main :is(header, .guidance, .drafting, .tools) :is(button, select, input) { height: 40px; min-height: 40px }
  main :is(header, .guidance, .tools) button.icon { width: 40px; min-width: 40px }
  main > header { padding-block: 0 }
  .sketch { width: min(100% - 1rem, 100svh - 8.5rem) }
  .sketch small { font-size: 0.75rem }
}
