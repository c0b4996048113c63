@import "stet/look";
@import "./layouts.css";

/* This sheet and the views' own have what's the same on every screen. The rest is in layouts.css. */

@palette { color: #1f7078; gray: warm }

:root {
  --font-heading: "Iowan Old Style", "Palatino Linotype", Palatino, Georgia, "Liberation Serif", serif;
  --paper: #f5efe2;
  --ink: #26383d;
}

body, main { background: var(--paper); color: var(--ink) }
main { display: grid }

main button:not(.ghost, .primary, .danger, .plain, th *) { background: #fffdf7; box-shadow: inset 0 0 0 1px #bdb29b }

main dialog { max-width: none; background: var(--paper); color: var(--ink); overflow-wrap: break-word }
main dialog h2 { font: 600 1.4rem var(--font-heading) }

main > header { grid-area: header; display: flex; align-items: center }
h1 { flex: 1; margin: 0; line-height: 1.1 }

/* The window */

.scene { grid-area: scene; position: relative; background: #3a322e }
#window { position: absolute; inset: 0; width: 100%; height: 100%; touch-action: none; user-select: none }
#window.can-grab { cursor: grab }
#window.grabbing { cursor: grabbing }

/* The sketch */

.sketch {
  grid-area: sketch;
  justify-self: center;
  position: relative;
  background: #fffefb;
  box-shadow: 0 1px 2px rgb(60 45 20 / 0.2), 0 6px 16px rgb(60 45 20 / 0.12);
  text-align: center;
}

.sketch figcaption { display: flex; flex-wrap: wrap; justify-content: space-around; align-items: baseline; gap: 0 0.5rem; margin: 0 }
.sketch h2 { margin: 0; font: italic var(--title-size) var(--font-heading); white-space: pre-wrap; overflow-wrap: anywhere }
.painting { display: block; width: 100%; height: auto }

/* The spots */

.spots { grid-area: spots; overflow-y: auto }
.spots table { width: 100%; min-width: 0 !important; table-layout: auto; font-size: 0.8rem }
.spots :is(tr, th) { --row-background: var(--paper); background: var(--paper) }
.spots :is(td, th) { height: auto; padding: 0.06rem 0.25rem; white-space: nowrap }
.spots small { color: var(--muted-foreground) }

.spot-number {
  display: inline-block;
  width: 1.15rem;
  border-radius: 50%;
  background: var(--ink);
  color: white;
  font-size: 0.65rem;
  line-height: 1.15rem;
  text-align: center;
}

.spot-number.matched { background: #23804f }
.spots tr:has(.matched) { --row-background: #e2ecd8; background: #e2ecd8 }
