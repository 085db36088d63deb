@import "stet/look";

@palette { color: #96391b; gray: warm; buttons: ink }

/* The almanac is printed on cream paper, whatever the device's theme. */
:root {
  color-scheme: only light;
  --paper: #f3ead2;
  --plate: #faf4e2;
  --stone: #e4d8b8;
  --ink: #2e2618;
  --faded-ink: #65573d;
  --rule: #c4b48e;
  --weed: #5c6120;
  --rust: #96391b;
  --sea: #2c5a6b;
  --pinned: #6b3f86;

  --background: var(--paper);
  --foreground: var(--ink);
  --card: var(--plate);
  --popover: var(--plate);
  --muted: var(--stone);
  --accent: var(--stone);
  --muted-foreground: var(--faded-ink);
  --border: var(--rule);
  --radius: 0px;
  --font-size: 1rem;
  --font-sans: "Iowan Old Style", "Palatino Linotype", Palatino, "Book Antiqua", "Liberation Serif", serif;
  --font-heading: var(--font-sans);
}

/* The faint lines are those of laid paper, and the shadow is its browned edge. */
body {
  min-height: 100vh;
  background: repeating-linear-gradient(transparent 0 3px, #8a6d2f08 3px 4px), var(--paper);
  box-shadow: inset 0 0 6rem #a9843a3d;
  font-variant-numeric: oldstyle-nums;
  line-height: 1.3;
}

h1, h2, h3, p, figure { margin: 0 }
h2, h3 { font-size: 1.08rem; font-weight: 600; font-variant-caps: small-caps; letter-spacing: 0.05em }

.almanac { max-width: 96rem; margin: 0 auto; padding: 0.9rem clamp(0.9rem, 2.5vw, 2.5rem) 3rem; background: none }
.year-span { white-space: nowrap }
.hatching { position: absolute; width: 0; height: 0 }

:is(.row, .confirm-buttons) > button {
  height: 2rem;
  min-height: 0;
  padding: 0 0.7rem;
  border: 1px solid var(--ink);
  background: var(--plate);
  box-shadow: 2px 2px var(--rule);
  color: var(--ink);
  font-size: 0.95rem;
}

:is(.row, .confirm-buttons) > button:hover:enabled { background: var(--stone) }
.confirm-buttons > button.danger { border-color: var(--rust); color: var(--rust) }
dialog.confirm { border: 4px double var(--ink) }

/* Tables are ruled as a printer would rule them, with no boxes or shading. */
.almanac div:has(> table) { border: 0; background: none; box-shadow: none }
.almanac table { border-block: 1px solid var(--ink); background: none; --row-background: transparent }
.almanac :where(th, td) { height: auto; padding-block: 0.25rem; color: var(--ink); font-size: 1rem }
.almanac thead th { border-bottom: 1px solid var(--ink); background: none; box-shadow: none; font-style: italic; font-weight: 400 }
.almanac th button { color: inherit; font: inherit }

/* What she writes in herself is in blue ink, on a ruled blank. */
input[role="spinbutton"] {
  width: 4.75rem;
  height: 1.9rem;
  min-height: 0;
  padding: 0 0.25rem;
  border: 0;
  border-bottom: 1px solid var(--sea);
  background: #fffcf299;
  box-shadow: none;
  color: var(--sea);
  font-size: 1.05rem;
  font-style: italic;
  text-align: right;
}

input[aria-invalid="true"] { border-color: var(--rust); color: var(--rust) }

/* A radio button that lies unseen over its label, which is drawn in its place. */
input.covering { position: absolute; inset: 0; width: 100%; height: 100%; margin: 0; opacity: 0; cursor: pointer }
label:has(.covering:focus-visible) { z-index: 1; outline: 2px solid var(--sea); outline-offset: 1px }

.masthead {
  display: flex;
  flex-wrap: wrap;
  align-items: center;
  gap: 0.3rem 1.5rem;
  padding-bottom: 0.5rem;
}

.masthead h1 { font-size: clamp(1.9rem, 3vw, 2.6rem); font-weight: 400; font-variant-caps: small-caps; letter-spacing: 0.06em }
.masthead > p { max-width: 24rem; color: var(--faded-ink); font-size: 0.95rem; font-style: italic; line-height: 1.15 }
.masthead .tools { margin-left: auto; --gap: 0.5rem }
.unread { padding-bottom: 0.5rem; color: var(--rust); font-weight: 600 }

/* Each part of the page is a leaf, with its matter in the body and its notes in the margin. */
.leaf {
  display: grid;
  grid-template-columns: minmax(0, 1fr) 17rem;
  gap: 1.25rem;
  padding: 0.7rem 0 1.75rem;
  border-top: 4px double var(--ink);
}

.leaf > .body { display: flex; flex-direction: column; gap: 0.75rem }
.leaf-title { font-size: 1.55rem; font-weight: 400 }
.leaf-title small { display: inline-block; margin-left: 0.75rem; font-size: 0.95rem; font-style: italic; font-variant-caps: normal; letter-spacing: 0 }
.margin { display: grid; align-content: start; gap: 0.8rem 1.5rem; padding-left: 1rem; border-left: 1px solid #96391b80 }

@media (max-width: 75rem) {
  .margin { display: block; columns: 16rem }
  .margin > * { margin-bottom: 0.8rem; break-inside: avoid }
  .leaf { grid-template-columns: minmax(0, 1fr) }
}

/* Each cove has its own shading, which is the same in every chart. */
[class*="shade-"] { stroke: var(--ink); stroke-width: 0.8; stroke-linejoin: round }
.shade-strand { fill: url(#hatch-strand) }
.shade-pool { fill: url(#hatch-pool) }
.shade-bay { fill: url(#hatch-bay) }
.shade-skerry { fill: url(#hatch-skerry) }
.shade-point { fill: url(#hatch-point) }
.shade-sea { fill: url(#hatch-sea) }
.shade-wanting { fill: url(#hatch-wanting); stroke: var(--rust); stroke-dasharray: 2 2 }
