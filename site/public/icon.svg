<svg xmlns="http://www.w3.org/2000/svg" viewBox="0 0 32 32">
  <path d="M13 8v16h8" fill="none" stroke="#e3a008" stroke-width="3"/>
  <rect x="1" y="3" width="14" height="10" rx="3" fill="#0e9482"/>
  <rect x="18" y="19" width="13" height="10" rx="3" fill="#0e9482"/>
</svg>
