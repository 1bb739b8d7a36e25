<svg xmlns="http://www.w3.org/2000/svg" viewBox="0 0 32 32">
  <rect width="32" height="32" rx="7" fill="#123c30"/>
  <rect x="6" y="6" width="14" height="20" rx="2" fill="#b5302b" transform="rotate(-12 13 16)"/>
  <rect x="12" y="6" width="14" height="20" rx="2" fill="#f4ecd8" transform="rotate(10 19 16)"/>
  <path d="M20 10h1.6v10a3 2.4 0 1 1-1.6-2.1z" fill="#1b1917"/>
</svg>
