<svg xmlns="http://www.w3.org/2000/svg" viewBox="0 0 32 32">
  <path d="M6 12C6 0 26 0 26 12" fill="none" stroke="#f0b849" stroke-width="2.5"/>
  <path d="M4 12h24l-4 18H8z" fill="#1583d1"/>
  <ellipse cx="16" cy="12" rx="12" ry="3.5" fill="#7fd6ff"/>
</svg>
