.ledger :global([role="tab"]) { font-size: 1rem }
.ledger :global(:is(tr.shown, tr.shown > *)) { background: #e6d5a8 }
.ledger :global(tbody tr > :nth-child(6)) { font-weight: 700 }
i { color: var(--sea) }

/* The long headings wrap before the ledger has to scroll. On a phone it scrolls anyway. */
@media (width > 40rem) {
  .ledger :global(thead th:nth-child(n + 7) button) { height: auto; white-space: normal; text-align: end }
}

/* On a phone, the whole sum should show before any scrolling. */
@media (max-width: 40rem) {
  .ledger :global(:is(th, td)) { padding-inline: 0.2rem; font-size: 0.8rem }
  .ledger :global(th button) { gap: 0; margin: 0; padding: 0 }
  .ledger :global(th svg) { width: 0.5rem }
}
