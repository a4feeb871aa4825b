<svg xmlns="http://www.w3.org/2000/svg" viewBox="0 0 32 32">
  <rect width="32" height="32" rx="7" fill="#141a48"/>
  <path d="M12 5 22 14 11 24" fill="none" stroke="#fff" stroke-width="2" stroke-linecap="round"/>
  <circle cx="22" cy="14" r="3.5" fill="#2cbabe"/>
  <circle cx="11" cy="24" r="4" fill="#ffbe46"/>
</svg>
