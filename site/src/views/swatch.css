.swatch { white-space: nowrap; font-variant-numeric: tabular-nums }

i {
  display: inline-block;
  width: 1.35em;
  height: 1.1em;
  margin-inline-end: 0.35em;
  border-radius: 55% 45% 50% 40% / 50% 60% 40% 55%;
  box-shadow: inset 0 0 0 1px rgb(0 0 0 / 0.22);
  vertical-align: -0.2em;
}
