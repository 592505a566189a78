<svg xmlns="http://www.w3.org/2000/svg" viewBox="0 0 32 32">
  <rect width="32" height="32" rx="7" fill="#0a1c2e"/>
  <rect x="7" y="9" width="18" height="14" fill="none" stroke="#5fd4ff" stroke-width="2" transform="rotate(-20 16 16)"/>
  <circle cx="16" cy="16" r="4" fill="#ffb454"/>
</svg>
