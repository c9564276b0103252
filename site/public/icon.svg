<svg xmlns="http://www.w3.org/2000/svg" viewBox="0 0 32 32">
  <circle cx="16" cy="16" r="14" fill="#f8efdb" stroke="#b3282d" stroke-width="4"/>
  <path d="M8 20Q15 3 22 18" fill="none" stroke="#5f5348" stroke-width="2" stroke-linecap="round"/>
  <circle cx="22" cy="19" r="3.5" fill="#1769c4"/>
</svg>
