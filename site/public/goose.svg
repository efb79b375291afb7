<svg xmlns="http://www.w3.org/2000/svg" viewBox="0 0 32 32">
  <rect width="32" height="32" rx="6" fill="#223d35"/>
  <path d="M7 32c2-8-1-13 0-19 2-10 15-9 15 0q0 5-6 6c-1 5 2 9 2 13z" fill="#fffdf6"/>
  <path d="M21 10l10 4-10 3z" fill="#ee9a3a"/>
  <circle cx="16" cy="12" r="1.5" fill="#33291f"/>
</svg>
