.slider {
  display: flex;
  flex-flow: row nowrap;
  align-items: center;
  gap: 0.25rem;
  font-size: 0.92rem;
  text-align: left;
}

span { flex: 0 0 2.3rem }
b { flex: 0 0 3.2rem; text-align: right; white-space: nowrap }

.hint { color: var(--faded-ink); font-size: 0.8rem; font-style: italic; text-align: left }
.rotation { display: grid; grid-template-columns: repeat(10, minmax(0, 1fr)); margin: 0.1rem 0 3px; border: 1px solid var(--rule) }
.rotation label { position: relative; display: block; color: var(--faded-ink); font-size: 0.76rem; line-height: 1.4rem }
.rotation label:hover { background: var(--stone) }
.rotation label.due { background: var(--rust); color: var(--plate) }
.rotation label.shown { box-shadow: 0 3px var(--ink) }
.was { color: var(--pinned); font-size: 0.85rem; font-style: italic }

@media (pointer: coarse) {
  .rotation label { line-height: 2rem }
}
