// The engraver's shading, which the style sheets use as fills.
pub view Hatching() {
  <svg class="hatching" aria-hidden="true">
    <defs>
      <Hatch id="hatch-land" wash="#efe5c8" ink="#2e2618" angle={55} spacing={11}/>
      <Hatch id="hatch-strand" wash="#8d9150" ink="#2e2618" angle={45}/>
      <Hatch id="hatch-pool" wash="#e0cb78" ink="#65573d" angle={90}/>
      <Hatch id="hatch-bay" wash="#a9bb9c" ink="#36452c" angle={-45}/>
      <Hatch id="hatch-skerry" wash="#c79f62" ink="#4b3617" angle={0}/>
      <Hatch id="hatch-point" wash="#b7b0a0" ink="#4a4436" angle={65}/>
      <Hatch id="hatch-sea" wash="#d5dfd6" ink="#2c5a6b" angle={90}/>
      <Hatch id="hatch-rain" wash="#2c5a6b1f" ink="#2c5a6b99" angle={22} spacing={5}/>
      <Hatch id="hatch-wanting" wash="#faf4e2" ink="#c9714f" angle={45} spacing={4}/>
    </defs>
  </svg>
}

view Hatch(id: Literal, wash: Literal, ink: Literal, angle: Int, spacing: Int = 3) {
  <pattern
    id={id}
    width={spacing}
    height={spacing}
    patternUnits="userSpaceOnUse"
    patternTransform="rotate({angle})"
  >
    <rect width={spacing} height={spacing} fill={wash}/>
    <rect x="1" width={F64(spacing) / 5.0} height={spacing} fill={ink}/>
  </pattern>
}
