.drafting {
  grid-area: advice;
  display: grid;
  grid-template-columns: minmax(0, 1fr) auto;
  align-content: start;
  gap: 0.5rem;
  padding: 0.2rem 1.25rem 0;
}

input { width: 100%; min-width: 0 }

/* Its height is steady, so that nothing shifts under a drag as a refusal goes. */
p { grid-column: 1 / -1; height: 4lh; margin: 0; line-height: 1.35 }
strong { color: #b23a22 }

@media (max-width: 54rem) {
  .drafting { grid-template-columns: minmax(0, 1fr); gap: 0.3rem; padding-inline: 0.75rem }
  .drafting button { justify-self: start }
  p { font-size: 0.8rem }
}

@media (orientation: landscape) and (min-width: 35rem) and ((max-width: 54rem) or (height < 36rem)) {
  .drafting { grid-template-columns: minmax(0, 1fr) auto; padding-inline: 0.75rem }
  p { font-size: 0.8rem }
}
