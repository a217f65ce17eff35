<svg xmlns="http://www.w3.org/2000/svg" viewBox="0 0 32 32">
  <rect width="32" height="32" rx="7" fill="#1d3a27"/>
  <path d="M7 25V7h6v18h6V7h6v18" fill="none" stroke="#f5954a" stroke-width="2.5" stroke-linecap="round" stroke-linejoin="round"/>
</svg>
