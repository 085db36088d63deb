.years {
  display: grid;
  grid-template-columns: repeat(10, minmax(0, 1fr));
  border: 1px solid var(--ink);
  background: var(--plate);
}

.year { display: flex }
.year + .year { border-left: 1px solid var(--ink) }
.year.shown { background: var(--ink); color: var(--plate) }

label { position: relative; display: block; flex: 1; padding: 0.35rem 0; color: inherit; font-size: 1.1rem; text-align: center }

button { display: grid; place-items: center; min-width: 2rem; color: inherit; opacity: 0.6 }
button:is(:hover, :focus-visible) { opacity: 1 }
button[aria-pressed="true"] { background: var(--sea); color: var(--plate); opacity: 1 }

@media (max-width: 52rem) {
  .year { flex-direction: column }
  label { padding: 0.5rem 0; font-size: 0.85rem }
  button { width: 100%; min-width: 0; height: 2rem }
}
