<svg xmlns="http://www.w3.org/2000/svg" viewBox="0 0 32 32">
  <path d="M7 30Q2 22 5 14H27Q30 22 25 30Z" fill="#36427a"/>
  <path d="M0 16Q3 2 16 2T32 16Q16 12 0 16Z" fill="#c9984a"/>
  <path d="M12 18H20L12 26H20" fill="none" stroke="#fcf1d8" stroke-width="2.5" stroke-linejoin="round"/>
</svg>
