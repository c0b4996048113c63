.thumbnails { display: grid; grid-template-columns: repeat(3, minmax(0, 1fr)); gap: 0.6rem }

.thumbnails .plain {
  display: flex;
  flex-direction: column;
  align-items: center;
  gap: 0.1rem;
  padding: 0.4rem;
  background: #fffefb;
  box-shadow: 0 1px 4px rgb(60 45 20 / 0.25);
  text-align: center;
}

.thumbnails .plain:hover { box-shadow: 0 3px 10px rgb(60 45 20 / 0.35) }
.thumbnails .plain[aria-current="true"] { box-shadow: 0 0 0 2px var(--primary) }
.thumbnails strong { font: italic 1rem/1.1 var(--font-heading); white-space: pre-wrap; overflow-wrap: anywhere }
.finished { color: #1d6e43; font-weight: 600 }

.tides, .invitation { display: flex; flex-flow: row wrap; align-items: center; gap: 0.6rem }
.tides p, .invitation p { flex: 1 1 13rem; margin: 0 }
.tides label { display: flex; align-items: center; gap: 0.5rem }
.tides button { align-self: center }
.tides input { width: 4.2rem }

h3 { margin: 0; font: 600 1.15rem var(--font-heading) }
.own { outline: none }
.own-sketch { display: flex; flex-wrap: wrap; align-content: start; justify-content: center; gap: 0.2rem 0 }
.own-sketch .plain { width: 100% }
