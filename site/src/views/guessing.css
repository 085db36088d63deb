b { white-space: nowrap }
.sentences { columns: 2 22rem; column-gap: 3rem }

label { display: flex; flex-flow: row nowrap; align-items: baseline; gap: 0.4rem; padding: 0.25rem 0; font-size: 1rem; break-inside: avoid }
.leader { flex: 1; border-bottom: 1px dotted var(--faded-ink) }

.blank { display: inline-flex; flex: none; align-items: baseline; gap: 0.3rem }
i { width: 1.9rem; color: var(--faded-ink); font-size: 0.9rem; text-align: left }
