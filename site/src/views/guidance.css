.guidance { grid-area: advice; padding: 0 1.25rem }
p { margin: 0 }
progress { display: block; width: 100%; height: 0.3rem }

.score { display: flex; flex-wrap: wrap; justify-content: space-between; align-items: baseline; column-gap: 0.5rem }
.score strong { font: 600 1.6rem var(--font-heading); font-variant-numeric: lining-nums }

/* Its height is steady, so that nothing shifts under a drag as the advice changes. */
.advice { display: flex; flex-wrap: wrap; align-items: center; align-content: start; gap: 0 0.6rem; height: 7rem; outline: none }
.advice p { flex: 1 1 51%; line-height: 1.35 }
#advice { align-content: center; min-height: 4rem }
.advice strong { color: #b23a22 }

@media (max-width: 54rem) {
  .guidance { padding: 0 0.75rem; font-size: 0.8rem }
  .score strong { font-size: 1.2rem }
  .advice { flex-wrap: wrap; align-content: space-between; gap: 0.2rem; height: 8rem; padding-top: 0.4rem }
  .advice p { flex-basis: 100% }
}

/* Here only some figures would fit on one line, and the window would jump as they changed. */
@media (max-width: 22rem) {
  .score { flex-direction: column }
}

@media (max-height: 32rem) and (min-width: 35rem) {
  .guidance { padding: 0 0.75rem; font-size: 0.8rem }
  .score strong { font-size: 1.2rem }
  .advice { flex-wrap: wrap; align-content: space-between; gap: 0.2rem; height: 7rem; padding-block: 0.4rem 0.2rem }
  .advice p { flex-basis: 100% }
}
