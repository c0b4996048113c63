.guidance { grid-area: advice; padding: 0 1.25rem }
p { margin: 0 }
progress { display: block; width: 100%; height: 0.3rem }

.score { display: flex; flex-wrap: wrap; justify-content: space-between; align-items: baseline }
.score strong { font: 600 1.6rem var(--font-heading); font-variant-numeric: lining-nums }

/* Its height is steady, so that nothing shifts under a drag as the advice changes. */
.advice { display: flex; align-items: center; gap: 0.6rem; height: 5rem; outline: none }
.advice p { flex: 1; line-height: 1.35 }
.advice strong { color: #b23a22 }
