<svg xmlns="http://www.w3.org/2000/svg" viewBox="0 0 32 32">
  <rect width="32" height="32" rx="7" fill="#111b15"/>
  <path d="M16 27V12M16 27q0-7-7-10M16 27q0-7 7-10" fill="none" stroke="#b5d96b" stroke-width="3" stroke-linecap="round"/>
  <g fill="#f6f0dc">
    <circle cx="16" cy="10" r="6"/><circle cx="8" cy="15" r="5"/><circle cx="24" cy="15" r="5"/>
  </g>
</svg>
