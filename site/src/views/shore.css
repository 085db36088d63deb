.coves {
  display: grid;
  grid-template-columns: repeat(5, minmax(10.5rem, 1fr));
  gap: 1rem;
  padding: 0 1px;
  overflow-x: auto;
  scroll-snap-type: x proximity;
}

.cove { position: relative; text-align: center; scroll-snap-align: center }
.swatch { display: inline-block; width: 14px; margin-right: 0.35rem; vertical-align: -1px }
.character { margin-bottom: 0.25rem; color: var(--faded-ink); font-size: 0.85rem; font-style: italic; line-height: 1.1 }

/* A long caption takes two close lines in the room of one, so the years don't move under her pointer. */
.caption { display: grid; align-content: center; height: 1.7rem; margin-top: 0.2rem; font-size: 0.92rem; font-style: italic; line-height: 0.95; text-wrap: balance }
.caption.due { color: var(--rust) }

.miniatures {
  position: sticky;
  top: 0;
  z-index: 1;
  display: grid;
  grid-template-columns: repeat(5, minmax(0, 1fr));
  gap: 0.3rem;
  padding: 0.4rem 1px 0.2rem;
  border-bottom: 1px solid var(--rule);
  background: var(--paper);
  font-size: 0.66rem;
  line-height: 1.6;
  text-align: center;
  white-space: nowrap;
}

.miniatures :global(text) { display: none }

@media (max-width: 40rem) {
  .coves { grid-template-columns: repeat(5, 15rem) }
}
