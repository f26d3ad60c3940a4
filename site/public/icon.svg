<svg xmlns="http://www.w3.org/2000/svg" viewBox="0 0 32 32">
  <rect width="32" height="32" rx="7" fill="#24506b"/>
  <path d="M9 12.5h14M9 19.5h14" stroke="#fff" stroke-width="3" stroke-linecap="round"/>
</svg>
