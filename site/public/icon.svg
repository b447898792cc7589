<svg xmlns="http://www.w3.org/2000/svg" viewBox="0 0 32 32">
  <rect width="32" height="32" rx="7" fill="#10263a"/>
  <path d="M4 23h4l5-14h6l5 14h4" fill="none" stroke="#5fd4ff" stroke-width="3" stroke-linecap="round" stroke-linejoin="round"/>
</svg>
