<svg xmlns="http://www.w3.org/2000/svg" viewBox="0 0 32 32">
  <rect width="32" height="32" rx="7" fill="#1f6670"/>
  <path d="M11 6 3 27h16zM21 6l-8 21h16z" fill="#fff" fill-opacity=".6"/>
  <path d="M3 27c7 0 8-8 13-8s6 8 13 8z" fill="#ffc93c"/>
</svg>
