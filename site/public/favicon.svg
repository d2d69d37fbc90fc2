<svg xmlns="http://www.w3.org/2000/svg" viewBox="0 -4 32 32" fill="none" stroke-width="3">
  <circle cx="12" cy="12" r="9.5" stroke="#e8336f"/>
  <rect x="11" y="3" width="18" height="18" rx="6" stroke="#0aa2c8"/>
</svg>
