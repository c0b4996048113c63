.guidance { grid-area: advice }
p { margin: 0 }
progress { display: block; width: 100%; height: 0.3rem }

.score { display: flex; flex-wrap: wrap; justify-content: space-between; align-items: baseline; column-gap: 0.5rem }
.score strong { font: 600 var(--score-size) var(--font-heading); font-variant-numeric: lining-nums }

/* Each layout gives it a steady height, so that nothing shifts under a drag as the advice or the
   offer changes. */
.advice { display: flex; flex-wrap: wrap; align-items: center; row-gap: 0; outline: none }
.advice p { flex-grow: 1; line-height: 1.35 }
.advice strong { color: #b23a22 }
#advice { align-content: center }
