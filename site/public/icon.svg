<svg xmlns="http://www.w3.org/2000/svg" viewBox="0 0 32 32">
  <rect width="32" height="32" rx="7" fill="#0c1622"/>
  <path d="M4 25c7 0 5-16 9-16 3 0 2 7 5 7s2-7 5-7 2 5 5 5" fill="none" stroke="#ffc861" stroke-width="2.5" stroke-linecap="round"/>
</svg>
