<svg xmlns="http://www.w3.org/2000/svg" viewBox="0 0 32 32">
  <rect width="32" height="32" rx="7" fill="#1f5f4a"/>
  <path d="M9 8v16M16 8v10M23 8v13" stroke="#fff" stroke-width="4" stroke-linecap="round"/>
</svg>
