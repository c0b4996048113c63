.tools {
  grid-area: tools;
  display: flex;
  align-items: center;
  gap: 0.25rem 1rem;
  padding: 0.5rem 0.75rem;
  background: #e9e0cc;
}

.tools > div { display: flex; align-items: center; gap: 0.15rem }
.tools > .picker { flex: 1; gap: 0.6rem; min-width: 0; white-space: nowrap }
select { width: 12.5rem; min-width: 0 }
#turn { width: 2.2rem; text-align: center; font-variant-numeric: tabular-nums }
.hang { width: 5.6rem; padding-inline: 0 }

@media (max-width: 70rem) {
  .tools { flex-wrap: wrap; justify-content: space-between; column-gap: 0; padding-block: 0.25rem; font-size: 0.875rem }
  .tools > .picker { flex-basis: 100%; order: 1 }
  .hang { width: 4.8rem }
}

@media (orientation: landscape) and (min-width: 35rem) and ((max-width: 54rem) or (height < 36rem)) {
  .wide-only { display: none }
  .tools { flex-wrap: wrap; justify-content: space-between; column-gap: 0; padding: 0.25rem 0.4rem; font-size: 0.875rem }
  .tools > .picker { flex-basis: 100%; order: 1 }
  .hang { width: 4.8rem }
}

/* Here the buttons share one row. */
@media (min-width: 35rem) and (height < 22.5rem) {
  .tools { gap: 0.1rem 0; padding: 0.1rem 0.2rem; font-size: 0.8rem }
  .tools > div { gap: 0 }
  #turn { width: 1.7rem }
  .hang { width: 3.3rem; padding-inline: 0.3rem; white-space: normal; line-height: 1.1 }
}
