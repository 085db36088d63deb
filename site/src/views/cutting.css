.slider {
  display: flex;
  flex-flow: row nowrap;
  align-items: center;
  gap: 0.25rem;
  font-size: 0.92rem;
  text-align: left;
}

span { flex: 0 0 2.3rem }
b { flex: 0 0 3.2rem; text-align: right; white-space: nowrap }

.slider input {
  flex: 1;
  width: 0;
  height: 1.6rem;
  min-height: 0;
  margin: 0;
  appearance: none;
  background:
    linear-gradient(var(--ink) 0 0) center / 100% 1px no-repeat,
    repeating-linear-gradient(90deg, var(--faded-ink) 0 1px, transparent 1px 8px) center / 100% 5px no-repeat;
  cursor: ew-resize;
}

input::-webkit-slider-runnable-track { height: auto; background: none }
input::-moz-range-track { background: none }
input::-webkit-slider-thumb { width: 15px; height: 15px; margin: 0; appearance: none; border: 2px solid var(--plate); border-radius: 50%; background: var(--rust); box-shadow: 0 0 0 1px var(--ink) }
input::-moz-range-thumb { width: 11px; height: 11px; border: 2px solid var(--plate); border-radius: 50%; background: var(--rust); box-shadow: 0 0 0 1px var(--ink) }

.hint { color: var(--faded-ink); font-size: 0.8rem; font-style: italic; text-align: left }
.rotation { display: grid; grid-template-columns: repeat(10, minmax(0, 1fr)); margin: 0.1rem 0 3px; border: 1px solid var(--rule) }
.rotation label { position: relative; display: block; color: var(--faded-ink); font-size: 0.76rem; line-height: 1.4rem }
.rotation label:hover { background: var(--stone) }
.rotation label.due { background: var(--rust); color: var(--plate) }
.rotation label.shown { box-shadow: 0 3px var(--ink) }
.was { color: var(--pinned); font-size: 0.85rem; font-style: italic }

@media (pointer: coarse) {
  .slider input { height: 2.25rem }
  .rotation label { line-height: 2rem }
}
