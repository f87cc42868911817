<svg xmlns="http://www.w3.org/2000/svg" viewBox="0 0 32 32">
  <rect width="32" height="32" rx="7" fill="#0d6b75"/>
  <path d="M6 10q2.5-3 5 0t5 0 5 0 5 0M6 16q2.5-3 5 0t5 0 5 0 5 0M6 22q2.5-3 5 0t5 0 5 0 5 0" fill="none" stroke="#fff" stroke-width="2.2" stroke-linecap="round"/>
</svg>
