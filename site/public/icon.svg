<svg xmlns="http://www.w3.org/2000/svg" viewBox="0 0 32 32">
  <rect width="32" height="32" fill="#f3ead2"/>
  <g fill="none" stroke="#5c6120" stroke-linecap="round">
    <path d="M16 30V3M16 28Q6 22 7 7M16 26Q26 20 25 6" stroke-width="2.2"/>
    <path d="M16 9v2M7.5 14l.5 2M24.7 13l-.5 2" stroke-width="5.5"/>
  </g>
</svg>
