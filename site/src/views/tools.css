.tools { grid-area: tools; display: flex; align-items: center; background: #e9e0cc }
.tools > div { display: flex; align-items: center; gap: 0.15rem }
.tools > .picker { flex-grow: 1; gap: 0.6rem; min-width: 0; white-space: nowrap }
select { width: 12.5rem; min-width: 0 }
#turn { width: 2.2rem; text-align: center; font-variant-numeric: tabular-nums }
.hang { padding-inline: 0 }
