.ledger :global([role="tab"]) { font-size: 1rem }
.ledger :global(tr.shown > *) { background: #e6d5a8 }
.ledger :global(tbody tr > :nth-child(6)) { font-weight: 700 }
.ledger :global(tr > :nth-child(7)) { border-left: 1px solid var(--ink) }
i { color: var(--sea) }
