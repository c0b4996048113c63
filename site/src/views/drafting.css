.drafting { grid-area: advice; display: grid; align-content: start; padding-top: 0.2rem }
input { width: 100%; min-width: 0 }

/* Its height is steady, so that nothing shifts under a drag as a refusal goes. */
p { grid-column: 1 / -1; height: 4lh; margin: 0; line-height: 1.35 }
strong { color: #b23a22 }
