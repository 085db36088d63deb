.note { font-size: 0.95rem; line-height: 1.25 }
h3, p { display: inline; font-size: inherit; line-height: inherit }
p { font-style: italic }
.amiss h3 { color: var(--rust) }
