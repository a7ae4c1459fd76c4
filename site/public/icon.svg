<svg xmlns="http://www.w3.org/2000/svg" viewBox="0 0 32 32">
  <rect width="32" height="32" rx="6" fill="#123a6b"/>
  <path d="M3 10l26 6M5 29V19a5.5 6 0 0 1 11 1v9m0-8a5.5 5 0 0 1 11 1v7" fill="none" stroke="#fff" stroke-width="2"/>
  <circle cx="20" cy="8" r="4" fill="#22b8ff"/>
</svg>
