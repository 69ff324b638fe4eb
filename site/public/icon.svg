<svg xmlns="http://www.w3.org/2000/svg" viewBox="0 0 32 32">
  <rect width="32" height="32" rx="6" fill="#ffc61a"/>
  <path d="M10 25V7l12 18V7M6 14h20M6 18h20" fill="none" stroke="#1d1a14" stroke-width="2.4" stroke-linejoin="round"/>
</svg>
