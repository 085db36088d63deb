// The engraver's shading, which the style sheets use as fills.
pub view Hatching() {
  <svg class="hatching" aria-hidden="true">
    <defs>
      <pattern
        id="hatch-ink"
        width="9"
        height="9"
        patternUnits="userSpaceOnUse"
        patternTransform="rotate(55)"
      >
        <path d="M4 0v9" stroke="#2e2618" stroke-width="2.6"/>
      </pattern>
    </defs>
  </svg>
}
