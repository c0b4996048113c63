.tints { display: grid; grid-template-columns: 1fr 1fr; gap: 0.4rem; padding: 0; list-style: none }
.tints li { margin: 0 }
