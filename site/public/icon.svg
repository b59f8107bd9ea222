<svg xmlns="http://www.w3.org/2000/svg" viewBox="0 0 32 32">
  <path d="M3 2l9 8h8l9-8 1 16-14 12L2 18z" fill="#e2702a"/>
  <path d="M2 18q9-1 14 11 5-12 14-11L16 30z" fill="#fffaf0"/>
  <g fill="#2b2622">
    <circle cx="11" cy="17" r="1.7"/><circle cx="21" cy="17" r="1.7"/><circle cx="16" cy="28" r="2.4"/>
  </g>
</svg>
