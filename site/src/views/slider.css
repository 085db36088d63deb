input {
  flex: 1;
  width: 0;
  height: 1.6rem;
  min-height: 0;
  margin: 0;
  appearance: none;
  background:
    linear-gradient(var(--ink) 0 0) center / 100% 1px no-repeat,
    repeating-linear-gradient(90deg, var(--faded-ink) 0 1px, transparent 1px 8px) center / 100% 5px no-repeat;
  cursor: ew-resize;
}

input::-webkit-slider-runnable-track { height: auto; background: none }
input::-moz-range-track { background: none }
input::-webkit-slider-thumb { width: 15px; height: 15px; margin: 0; appearance: none; border: 2px solid var(--plate); border-radius: 50%; background: var(--rust); box-shadow: 0 0 0 1px var(--ink) }
input::-moz-range-thumb { width: 11px; height: 11px; border: 2px solid var(--plate); border-radius: 50%; background: var(--rust); box-shadow: 0 0 0 1px var(--ink) }

@media (pointer: coarse) {
  input { height: 2.25rem }
}
