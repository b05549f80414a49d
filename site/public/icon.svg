<svg xmlns="http://www.w3.org/2000/svg" viewBox="0 0 32 32">
  <rect width="32" height="32" rx="7" fill="#2a8450"/>
  <ellipse cx="13" cy="25" rx="7" ry="3" fill="#0c1c15"/>
  <path d="M13 25V5" stroke="#f4f0e1" stroke-width="2" stroke-linecap="round"/>
  <path d="M14 5l12 5l-12 5z" fill="#ffd45e"/>
</svg>
