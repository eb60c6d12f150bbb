<svg xmlns="http://www.w3.org/2000/svg" viewBox="0 0 32 32">
  <rect width="32" height="32" rx="7" fill="#252a62"/>
  <circle cx="23" cy="9" r="4.5" fill="#f3efd6"/>
  <path d="M16 18l-5 10h10z" fill="#9aa3cf"/>
  <path d="M4 14l24 9" stroke="#ff8a4c" stroke-width="4" stroke-linecap="round"/>
</svg>
