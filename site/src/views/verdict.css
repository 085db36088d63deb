.verdict { padding: 0.6rem 0.7rem; border: 4px double var(--ink); background: var(--plate); text-align: center }

label { display: flex; flex-flow: row wrap; align-items: baseline; justify-content: center; gap: 0.1rem 0.5rem; font-size: 0.95rem }
span { flex: 1 0 100%; font-size: 1.05rem; font-weight: 600; font-variant-caps: small-caps; letter-spacing: 0.04em }
label input.promised { flex: none; width: 5rem; height: 2.4rem; font-size: 1.8rem }
.stopping { align-items: center; margin-top: 0.4rem }

[role="status"] { margin: 0.5rem 0 0.25rem; color: var(--weed); font-size: 1.15rem; font-weight: 600; line-height: 1.15; text-wrap: balance }
.broken[role="status"] { color: var(--rust) }
.safe, .worst { font-size: 0.95rem; font-style: italic; line-height: 1.2 }
.worst { margin-top: 0.25rem; text-wrap: balance }
