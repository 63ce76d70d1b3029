<svg xmlns="http://www.w3.org/2000/svg" viewBox="0 0 32 32" stroke-linecap="round">
  <path d="M16 31V20" stroke="#4d7c3a" stroke-width="3"/>
  <path d="M6 3l20 12M26 3L6 15M6 9l10 6 10-6M6 15l10 6 10-6" fill="none" stroke="#8c3f2b" stroke-width="1.5"/>
  <rect x="11" y="2" width="10" height="22" rx="5" fill="#dd9f1f"/>
</svg>
