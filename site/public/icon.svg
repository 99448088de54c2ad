<svg xmlns="http://www.w3.org/2000/svg" viewBox="0 0 32 32">
  <rect width="32" height="32" rx="6" fill="#f5a83a"/>
  <path d="M0 5 18 20 32 10V26a6 6 0 0 1-6 6H6a6 6 0 0 1-6-6Z" fill="#fffdf9"/>
  <path d="M0 5 18 20 32 10M0 20H32" fill="none" stroke="#2b2520" stroke-width="2.5"/>
</svg>
