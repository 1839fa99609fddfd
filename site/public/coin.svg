<svg xmlns="http://www.w3.org/2000/svg" viewBox="0 0 32 32">
  <circle cx="16" cy="16" r="15" fill="#f2b93b"/>
  <circle cx="16" cy="16" r="10" fill="none" stroke="#8a5a00" stroke-width="2"/>
  <path d="M16 11l4 5-4 5-4-5z" fill="#8a5a00"/>
</svg>
