.years {
  display: grid;
  grid-template-columns: repeat(10, minmax(0, 1fr));
  border: 1px solid var(--ink);
  background: var(--plate);
}

label { position: relative; display: block; padding: 0.25rem 0; font-size: 1.05rem; text-align: center; cursor: pointer }
label + label { border-left: 1px solid var(--rule) }
label:has(:checked) { background: var(--ink); color: var(--plate) }

@media (max-width: 40rem) {
  label { padding: 0.6rem 0; font-size: 0.8rem }
}
