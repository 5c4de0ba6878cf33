<svg xmlns="http://www.w3.org/2000/svg" viewBox="0 0 32 32">
  <rect width="32" height="32" rx="7" fill="#0a0d1f"/>
  <circle cx="14" cy="18" r="10" fill="none" stroke="#62b6ff"/>
  <circle cx="14" cy="18" r="4" fill="#ffd98a"/>
  <circle cx="21" cy="11" r="3" fill="#62b6ff"/>
  <circle cx="27" cy="7" r="2" fill="#ff8fb8"/>
</svg>
