<svg xmlns="http://www.w3.org/2000/svg" viewBox="0 0 64 64" stroke-linecap="round" stroke-linejoin="round">
  <path d="M32 42c0 8 1 13 5 18" fill="none" stroke="#8fb8ff" stroke-width="2"/>
  <path d="M27 18c-2-3-2-6 0-8M37 18c2-3 2-6 0-8" fill="none" stroke="#dfeaff" stroke-width="3.4"/>
  <path d="M26 16h12c9 2 19 9 24 20-9-3-19 0-24 7l-6 3-6-3c-5-7-15-10-24-7 5-11 15-18 24-20z" fill="#8fb8ff"/>
  <path d="M29 22c-5 0-9 2-12 5 5 0 9 1 12 5zM35 22c5 0 9 2 12 5-5 0-9 1-12 5z" fill="#f1f6ff"/>
</svg>
