<svg xmlns="http://www.w3.org/2000/svg" viewBox="0 0 32 32" fill="none" stroke-width="4" stroke-linecap="round" stroke-linejoin="round">
  <rect width="32" height="32" rx="7" fill="#140b2b"/>
  <path d="M11 6h11v10h-7" stroke="#ff4fa3"/>
  <path d="M10 18v8h11" stroke="#2fd8ff"/>
</svg>
