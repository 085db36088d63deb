.lower { margin-top: 0.35rem; color: var(--faded-ink); font-size: 0.86rem; font-style: italic; line-height: 1.2 }
b { color: var(--weed); font-style: normal; white-space: nowrap }
.loss { color: var(--rust) }
.knife-gain { white-space: nowrap }
