.comparison { display: grid; grid-template-columns: minmax(0, 1fr); gap: 0.35rem; font-size: 0.92rem }
.comparison :global(:is(th, td):last-child) { color: var(--pinned) }
.comparison :global(:is(th, td)) { padding: 0.1rem 0.2rem; font-size: 0.9rem }
label { font-size: inherit }
.weather, .stopping { color: var(--pinned); font-style: italic }
.row button { flex: 1 }
