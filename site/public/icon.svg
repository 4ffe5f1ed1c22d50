<svg xmlns="http://www.w3.org/2000/svg" viewBox="0 0 32 32">
  <rect width="32" height="32" rx="7" fill="#110d16"/>
  <path d="M6 10Q7 4 12 4T12 12 17 20L27 19Q23 11 15 15M18 20V29" fill="none" stroke="#ff4f9e" stroke-width="2.4" stroke-linecap="round" stroke-linejoin="round"/>
</svg>
