<svg xmlns="http://www.w3.org/2000/svg" viewBox="0 0 32 32">
  <rect width="32" height="32" rx="7" fill="#173f38"/>
  <path d="M7 7 L25 13 L7 19 L25 25" fill="none" stroke="#f6c453" stroke-width="3.5" stroke-linecap="round" stroke-linejoin="round"/>
</svg>
