<svg xmlns="http://www.w3.org/2000/svg" viewBox="0 0 32 32">
  <rect width="32" height="32" rx="7" fill="#14304d"/>
  <circle cx="16" cy="14.5" r="8.5" fill="none" stroke="#f4c04e" stroke-width="3.5"/>
  <circle cx="16" cy="14.5" r="2.5" fill="#f6efdc"/>
  <path d="M4 26.5h24" stroke="#f6efdc" stroke-width="2.5" stroke-linecap="round"/>
</svg>
