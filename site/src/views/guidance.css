.guidance { grid-area: advice; padding: 0 1.25rem }
p { margin: 0 }
progress { display: block; width: 100%; height: 0.3rem }

.score { display: flex; flex-wrap: wrap; justify-content: space-between; align-items: baseline; column-gap: 0.5rem }
.score strong { font: 600 1.6rem var(--font-heading); font-variant-numeric: lining-nums }

/* Its height is steady, so that nothing shifts under a drag as the advice or the offer changes. */
.advice { display: flex; flex-wrap: wrap; align-items: center; align-content: start; gap: 0 0.6rem; height: 8em; outline: none }
.advice p { flex: 1 1 51%; line-height: 1.35 }
.advice strong { color: #b23a22 }
#advice { align-content: center; min-height: 4.8em }

/* On a phone, both lines come first, and their buttons share a row below. */
@media (max-width: 54rem), (orientation: landscape) and (min-width: 35rem) and ((max-width: 54rem) or (height < 36rem)) {
  .guidance { padding: 0 0.75rem; font-size: 0.8rem }
  .score strong { font-size: 1.2rem }
  .advice { align-content: space-between; column-gap: 0.3rem; height: 9rem; padding-block: 0.3rem 0.2rem }
  .advice p { flex-basis: 100% }
  .advice button { order: 1 }
  .advice button:not(.icon, .primary) { flex: 1; min-width: 2.8rem; max-width: max-content; padding: 0 0.4rem; white-space: normal; line-height: 1.1 }
  #advice { min-height: 0 }
}

/* Here only some figures would fit on one line, and the window would jump as they changed. */
@media (max-width: 22rem) {
  .score { flex-direction: column }
  .advice { height: 10rem }
}

@media (orientation: landscape) and (min-width: 35rem) and ((max-width: 54rem) or (height < 36rem)) {
  .advice { height: 8rem }
}

@media (min-width: 35rem) and (height < 22.5rem) {
  .advice { height: 7.75rem }
}
