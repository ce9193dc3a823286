<svg xmlns="http://www.w3.org/2000/svg" viewBox="0 0 32 32">
  <rect width="32" height="32" rx="7" fill="#0b1c30"/>
  <path d="M12 7v13h13" fill="none" stroke="#8fb8dc" stroke-width="3"/>
  <circle cx="12" cy="20" r="7" fill="#62c4f5"/>
  <circle cx="12" cy="7" r="4" fill="#fff"/>
  <circle cx="25" cy="20" r="4" fill="#fff"/>
</svg>
