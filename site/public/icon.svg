<svg xmlns="http://www.w3.org/2000/svg" viewBox="0 0 32 32">
  <rect width="32" height="32" rx="7" fill="#141a33"/>
  <path d="M9.5 12h13a6.5 6.5 0 0 1-13 0z" fill="#f0c674"/>
  <path d="M11 5h10l1.5 7a6.5 6.5 0 0 1-13 0zM16 19v8m-5 0h10" fill="none" stroke="#f4eee0" stroke-width="1.5" stroke-linecap="round" stroke-linejoin="round"/>
</svg>
